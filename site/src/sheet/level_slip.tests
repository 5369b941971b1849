import test_tabs { BrowserTab, css, open_tab }

with test_tabs

fn warning(name: Str, height: Str) -> Text {
  "{name}, {height} m, is above the discharge level. Check its sign."
}

fn expect_warnings(tab: BrowserTab, warnings: List<Text>) {
  expect tab.texts(css(".inputs .caution")) == warnings
  expect tab.texts(css(".results .slip")) == warnings
}

test "a level that lost its minus sign is warned of, and the advice is still given" {
  tab = open_tab("/")
  tab.type("Expected inflow", "480")
  tab.click("Levels")
  expect tab.texts(css(".headline")) == ["Run P1 + P2", "Not covered"]
  expect_warnings(tab, [])
  tab.type("Level of level 1", "4.20")
  expect_warnings(tab, ["Stop, +4.20 m, is above the discharge level. Check its sign."])
  expect tab.value("At water level") == "Start" and tab.texts(css(".costs b"))[0] == "492.7"
  expect tab.texts(css(".headline")) == ["Run P1 + P3", "Still covered"]
  tab.type("Level of level 1", "3.80")
  expect_warnings(tab, [])
  tab.type("Level of level 1", "3.81")
  expect_warnings(tab, [warning("Stop", "+3.81")])
}

test "each level above the discharge is named, also on paper" {
  set_time_limit(2m)
  tab = open_tab("/")
  tab.click("Levels")
  tab.type("Discharge level", "-3.80")
  warnings: List<Text> = [
    warning("Start", "−3.40"), warning("High", "−2.40"), warning("Overflow", "−1.20"),
  ]
  expect_warnings(tab, warnings)
  tab.set_printing(true)
  expect tab.texts(css(".slip")) == warnings
}
