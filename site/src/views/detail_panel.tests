import test_tabs { BrowserTab, css, open_tab }
import ../reading_back { cell_at }

with test_tabs

fn title(tab: BrowserTab) -> Text { tab.texts(css(".detail h2")).join("") }
fn cautions(tab: BrowserTab) -> List<Text> { tab.texts(css(".detail .caution")) }

test "a cell shows each pump's part, and the speed in each pipe" {
  tab = open_tab("/")
  tab.click(cell_at(5, 2))
  expect title(tab) == "P1 + P3 at Start"
  expect tab.texts(css(".story")) == [
    "The outlet pressure is 16.33 m: 7.20 m of lift and 9.13 m lost in the main. "
      + "The pumps' solo flows add up to 731.9 m³/h, and together they give 492.7.",
  ]
  expect tab.texts(css(".shares li"))
    == ["P1 378.7 m³/h at 16.90 m, drawing 24.9 kW", "P3 113.9 m³/h at 16.46 m, drawing 10.3 kW"]
  expect tab.texts(css(".speeds li")) == [
    "Station header 1.42 m/s",
    "Polder main 1.08 m/s",
    "Dike crossing 1.38 m/s",
    "P1 Riser 2.14 m/s",
    "P3 Riser 1.00 m/s",
  ]
}

test "each kind of warning is explained" {
  tab = open_tab("/")
  tab.click(cell_at(3, 1))
  expect cautions(tab) == ["Sewage may settle in Polder main, where it moves at 0.61 m/s."]
  tab.click(cell_at(2, 4))
  expect cautions(tab) == [
    "P2 would run past its last reading, at 450.0 m³/h. Test it at a higher flow to fill this cell.",
  ]
  tab.click(cell_at(7, 1))
  expect cautions(tab) == [
    "P3 lifts 18.40 m at most, too little to open its check valve here. It would run and move nothing.",
  ]
  tab.click("Edit P3")
  tab.click("Remove reading 1")
  expect cautions(tab) == [
    "P3 would be pushed back before its first reading, at 100.0 m³/h. Test it at a lower flow to fill this cell.",
  ]
}

// With all of P1's readings, P2 gives 240.3 m³/h here, well within its own.
test "a pump isn't said to pass its readings when that depends on another's" {
  tab = open_tab("/")
  for _ in 0..3 { tab.click("Remove reading 3") }
  tab.click("Edit P2")
  tab.click("Remove reading 4")
  tab.click(cell_at(4, 1))
  expect cautions(tab) == [
    "P1 may run past its last reading, at 150.0 m³/h. Test it at a higher flow to find out.",
    "P2 may run past its last reading, at 300.0 m³/h. Test it at a higher flow to find out.",
  ]
}

test "the chosen cell stays put, until it's gone or a new inflow is typed" {
  tab = open_tab("/")
  tab.click(cell_at(6, 3))
  tab.click("Remove P1")
  expect title(tab) == "P2 + P3 at High"
  tab.type("Expected inflow", "100")
  expect title(tab) == "P3 at High"
  tab.click(cell_at(2, 3))
  tab.click("P3 available")
  expect title(tab) == "P2 at High"
  tab.click("P2 available")
  expect title(tab) == "" and tab.is_visible("No pump is available.")
}

test "solo flows aren't compared if one of them isn't known" {
  tab = open_tab("/")
  tab.click(cell_at(4, 4))
  expect tab.texts(css(".story"))
    == ["The outlet pressure is 18.09 m: 5.00 m of lift and 13.09 m lost in the main."]
}

// The gauges end at 2.47 m/s, just past the fastest pipe.
test "a slow pipe's bar stops short of the mark" {
  tab = open_tab("/")
  tab.click(cell_at(3, 1))
  expect (tab.attribute(css(".too-slow .bar"), "style") else "").contains("24%")
  expect (tab.attribute(css(".too-slow .limit"), "style") else "").contains("28%")
}

test "a pump that's named like a pair isn't taken for that pair" {
  tab = open_tab("/")
  tab.click("Edit P3")
  tab.type("Pump name", "P1 + P2")
  tab.click(cell_at(4, 1))
  expect tab.texts(css(".meeting-label")) == ["534.9"]
  expect tab.texts(css(".duties .tags"))[2..4] == ["P1 plus P2", "P1 + P2"]
}
