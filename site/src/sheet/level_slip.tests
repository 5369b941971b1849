import random
import test_tabs { BrowserTab, css, open_tab }
import ../page_helpers { cell_at, costs, headlines, open_with }
import ./example { example }

with test_tabs

fn warning(name: Str, height: Str) -> Text {
  "{name}, {height} m, is above the discharge level. Check its sign."
}

fn expect_warnings(tab: BrowserTab, warnings: List<Text>) {
  expect tab.texts(css(".inputs .caution")) == warnings
  expect tab.texts(css(".results .slip")) == warnings
}

test "a level that lost its minus sign is warned of, and the advice is still given" {
  tab = open_tab("/")
  tab.type("Expected inflow", "480")
  tab.click("Levels")
  expect headlines(tab) == ["Run P1 + P2", "Not covered"]
  expect_warnings(tab, [])
  tab.type("Level of level 1", "4.20")
  expect_warnings(tab, ["Stop, +4.20 m, is above the discharge level. Check its sign."])
  expect tab.value("At water level") == "Start" and costs(tab)[0] == "492.7"
  expect headlines(tab) == ["Run P1 + P3", "Still covered"]
  tab.type("Level of level 1", "3.80")
  expect_warnings(tab, [])
  tab.type("Level of level 1", "3.81")
  expect_warnings(tab, [warning("Stop", "+3.81")])
}

test "each level above the discharge is named, also on paper" {
  set_time_limit(2m)
  tab = open_tab("/")
  tab.click("Levels")
  tab.type("Discharge level", "-3.80")
  warnings: List<Text> = [
    warning("Start", "−3.40"), warning("High", "−2.40"), warning("Overflow", "−1.20"),
  ]
  expect_warnings(tab, warnings)
  tab.set_printing(true)
  expect tab.texts(css(".slip")) == warnings
}

// Each has its text, and how it's shown if it's valid. Those go from the lowest up.
const heights: List<(Text, Text?)> = [
  ("-500", "−500.00"), ("−4,2", "−4.20"), ("-0.01", "−0.01"), ("0", "+0.00"), (" 3.8", "+3.80"),
  ("3,801", "+3.80"), ("+4.20", "+4.20"), ("12", "+12.00"), ("", none), ("9 m", none),
  ("501", none),
]

test "whatever is typed or chosen, just the levels above a valid discharge are warned of" {
  set_time_limit(2m)
  discharge = each(0..heights.size)
  has_main = each(true, false)
  var rng = random.new(discharge), sheet = example(), order = List.filled_by(heights.size, i => i)
  rng.shuffle(edit order)
  sheet.levels = order.map(at => TypedLevel { height: heights[at].0 })
  sheet.discharge = heights[discharge].0
  if not has_main { sheet.main = [] }

  var warnings = List<Text>()
  for row, at in order {
    shown = heights[at].1 else continue
    if at > discharge { warnings.push(warning("Level {row + 1}", shown)) }
  }

  tab = open_with(sheet)
  tab.click("Levels")
  if has_main and heights[discharge].1 is not none {
    tab.click(cell_at(1, 1 + rng.below(8)))
    expect_warnings(tab, warnings)
  } else {
    expect tab.is_visible("No duty table yet") and tab.texts(css(".inputs .caution")) == warnings
  }
}
