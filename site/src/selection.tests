import json
import test_tabs { BrowserTab, css, open_tab }
import ./reading_back { cell_at }
import ./sheet/example { example }

with test_tabs

fn chosen_height(tab: BrowserTab) -> Text { tab.texts(css(".surface")).join("") }

test "the advice stays at an unnamed level when another is removed" {
  tab = open_tab("/")
  tab.click("Levels")
  for row in 1..=4 { tab.type("Name of level {row}", "") }
  tab.click(cell_at(1, 2))
  tab.click("Remove level 1")
  expect chosen_height(tab) == "−3.40 m"
  tab.click("Undo")
  expect chosen_height(tab) == "−3.40 m"
}

test "a worksheet that's opened is advised on at its lowest level" {
  var other = example()
  other.inflow = "480"
  tab = open_tab("/")
  tab.click(cell_at(3, 4))
  tab.add_file("other.json", "application/json", json.encode(other).bytes)
  tab.type(css("input[type=file]"), "other.json")
  expect tab.texts(css(".headline, .detail h2"))
    == ["Run P1 + P2", "Not covered", "P1 + P2 at Stop"]
}
