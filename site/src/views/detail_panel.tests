import test_tabs { css, open_tab }
import ../page_helpers {
  cell_at, cell_text, costs, detail_cautions, detail_hertz, detail_title, give_drive, headlines,
  keep_first_readings, losses, sketched_outcome,
}

with test_tabs

test "a cell shows each pump's part, and the speed in each pipe" {
  tab = open_tab("/")
  tab.click(cell_at(5, 2))
  expect detail_title(tab) == "P1 + P3 at Start"
  expect tab.texts(css(".story")) == [
    "The outlet pressure is 16.33 m: 7.20 m of lift and 9.13 m lost in the main. "
      + "The pumps' solo flows add up to 731.9 m³/h, and together they give 492.7.",
  ]
  expect tab.texts(css(".shares li"))
    == ["P1 378.7 m³/h at 16.90 m, drawing 24.9 kW", "P3 113.9 m³/h at 16.46 m, drawing 10.3 kW"]
  expect tab.texts(css(".speeds li")) == [
    "Station header 1.42 m/s",
    "Polder main 1.08 m/s",
    "Dike crossing 1.38 m/s",
    "P1 Riser 2.14 m/s",
    "P3 Riser 1.00 m/s",
  ]
}

test "each kind of warning is explained" {
  tab = open_tab("/")
  tab.click(cell_at(3, 1))
  expect detail_cautions(tab) == ["Sewage may settle in Polder main, where it moves at 0.61 m/s."]
  tab.click(cell_at(2, 4))
  expect detail_cautions(tab) == [
    "P2 would run past its last reading, at 450.0 m³/h. Test it at a higher flow to fill this cell.",
  ]
  tab.click(cell_at(7, 1))
  expect detail_cautions(tab) == [
    "P3 lifts 18.40 m at most, too little to open its check valve here. It would run and move nothing.",
  ]
  tab.click("Edit P3")
  tab.click("Remove reading 1")
  expect detail_cautions(tab) == [
    "P3 would be pushed back before its first reading, at 100.0 m³/h. Test it at a lower flow to fill this cell.",
  ]
}

test "each pump that's shut out is named, and warned of in turn" {
  tab = open_tab("/")
  tab.click("Levels")
  tab.type("Discharge level", "19")
  tab.type("Expected inflow", "40")
  expect (cell_text(tab, 6, 1), cell_text(tab, 7, 1)) == ("Can't lift", "P2 and P3 shut out")
  tab.click(cell_at(7, 1))
  expect detail_cautions(tab) == [
    "P2 lifts 23.00 m at most, too little to open its check valve here. It would run and move nothing.",
    "P3 lifts 18.40 m at most, too little to open its check valve here. It would run and move nothing.",
  ]
  expect headlines(tab) == ["Run P1", "Not covered"] and costs(tab)[0] == "51.6"
  expect losses(tab)[0] == "Without P1: nothing is pumped"
}

test "a cell that needs data has no chart, and the list of pumps shows which is at fault" {
  tab = open_tab("/")
  expect tab.count(css(".chart")) == 1
  tab.type("Overall efficiency", "")
  tab.click(cell_at(1, 1))
  expect tab.count(css(".chart")) == 0
  expect detail_cautions(tab)
    == ["A pump's readings, own pipes or efficiency are missing or wrong. See Pumps."]
  expect tab.texts(css(".opener .note")) == ["Needs data", "0.0 to 450.0 m³/h", "0.0 to 380.0 m³/h"]
}

// With all of P1's readings, P2 gives 240.3 m³/h here, well within its own.
test "a pump isn't said to pass its readings when that depends on another's" {
  tab = open_tab("/")
  keep_first_readings(tab, "P1", 2)
  keep_first_readings(tab, "P2", 3)
  tab.click(cell_at(4, 1))
  expect detail_cautions(tab) == [
    "P1 may run past its last reading, at 150.0 m³/h. Test it at a higher flow to find out.",
    "P2 may run past its last reading, at 300.0 m³/h. Test it at a higher flow to find out.",
  ]
}

test "the chosen cell stays put, until it's gone or a new inflow is typed" {
  tab = open_tab("/")
  tab.click(cell_at(6, 3))
  tab.click("Remove P1")
  expect detail_title(tab) == "P2 + P3 at High"
  tab.type("Expected inflow", "100")
  expect detail_title(tab) == "P3 at High"
  tab.click(cell_at(2, 3))
  tab.click("P3 available")
  expect detail_title(tab) == "P2 at High"
  tab.click("P2 available")
  expect detail_title(tab) == "" and tab.is_visible("No pump is available.")
}

test "solo flows aren't compared if one of them isn't known" {
  tab = open_tab("/")
  tab.click(cell_at(4, 4))
  expect tab.texts(css(".story"))
    == ["The outlet pressure is 18.09 m: 5.00 m of lift and 13.09 m lost in the main."]
}

// The gauges end at 2.47 m/s, just past the fastest pipe.
test "a slow pipe's bar stops short of the mark" {
  tab = open_tab("/")
  tab.click(cell_at(3, 1))
  expect (tab.attribute(css(".too-slow .bar"), "style") else "").contains("24%")
  expect (tab.attribute(css(".too-slow .limit"), "style") else "").contains("28%")
}

test "a pump that's named like a pair isn't taken for that pair" {
  tab = open_tab("/")
  tab.click("Edit P3")
  tab.type("Pump name", "P1 + P2")
  tab.click(cell_at(4, 1))
  expect tab.texts(css(".meeting-label")) == ["534.9"]
  expect tab.texts(css(".duties .tags"))[2..4] == ["P1 plus P2", "P1 + P2"]
}

test "the detail steps through the frequencies, and the advice and the table stay" {
  tab = open_tab("/")
  expect detail_hertz(tab) == ""
  give_drive(tab, "P1")
  before = tab.texts(css(".advice, .duties"))
  expect (detail_hertz(tab), sketched_outcome(tab)) == ("49 Hz", "413.7 m³/h")
  tab.click("1 Hz slower")
  expect (detail_hertz(tab), sketched_outcome(tab)) == ("48 Hz", "399.8 m³/h")
    and detail_cautions(tab).is_empty()
  tab.type("Frequency", "42")
  expect tab.texts(css(".outcome, .meeting-label")) == ["312.2 m³/h", "312.2"]
  expect detail_cautions(tab) == ["Sewage may settle in Polder main, where it moves at 0.69 m/s."]
  expect tab.texts(css(".too-slow.speed, .speeds .too-slow"))
    == ["0.69 m/s", "Polder main 0.69 m/s"]
  expect tab.texts(css(".advice, .duties")) == before
}

test "stepping shows why a slower setting wasn't picked" {
  tab = open_tab("/")
  give_drive(tab, "P1")
  tab.type("Expected inflow", "280")
  tab.type("Frequency", "40")
  expect tab.texts(css(".stepped")) == ["281.0 m³/h, 0.0445 kWh/m³"]
  expect detail_cautions(tab) == ["Sewage may settle in Polder main, where it moves at 0.62 m/s."]
  tab.type("Frequency", "32")
  expect tab.texts(css(".stepped"))[0].ends_with(", 0.0452 kWh/m³")
}

test "stepping needs no inflow, and goes from the lowest frequency to 50 Hz" {
  tab = open_tab("/")
  give_drive(tab, "P1", lowest: "48")
  tab.type("Expected inflow", "")
  expect detail_hertz(tab) == "50 Hz" and tab.is_disabled("1 Hz faster")
  for _ in 0..2 { tab.click("1 Hz slower") }
  expect sketched_outcome(tab) == "399.8 m³/h" and tab.is_disabled("1 Hz slower")
  expect tab.attribute("Frequency", "min") == "48"
  tab.click("1 Hz faster")
  expect sketched_outcome(tab) == "413.7 m³/h"
}

// Alone at 46 Hz, P1 gives 371.48 m³/h, and P3 has no drive and gives 278.67.
test "the pumps' parts and their solo flows are those of the setting" {
  tab = open_tab("/")
  give_drive(tab, "P1")
  tab.type("Expected inflow", "440")
  expect (detail_title(tab), detail_hertz(tab)) == ("P1 + P3 at Stop", "46 Hz")
  expect tab.texts(css(".shares li"))
    == ["P1 291.7 m³/h at 15.69 m, drawing 18.6 kW", "P3 150.4 m³/h at 15.59 m, drawing 10.9 kW"]
  expect tab.texts(css(".story"))[0]
    .ends_with("add up to 650.1 m³/h, and together they give 442.2.")
}

test "a setting without figures gives its own remark, from the moved readings" {
  tab = open_tab("/")
  give_drive(tab, "P2")
  tab.click(cell_at(2, 4))
  expect (detail_hertz(tab), sketched_outcome(tab)) == ("46 Hz", "405.0 m³/h")
  tab.type("Frequency", "48")
  expect sketched_outcome(tab) == "429.8 m³/h"
  tab.click("1 Hz faster")
  expect tab.texts(css(".stepped")) == ["Beyond readings"]
  expect sketched_outcome(tab) == "Beyond readings" and tab.count(css(".meeting, .shares")) == 0
  expect detail_cautions(tab)[0]
    .starts_with("P2 at 49 Hz would run past its last reading, at 441.0 m³/h.")
  tab.click(cell_at(4, 1))
  tab.type("Frequency", "30")
  expect sketched_outcome(tab) == "P2 shut out"
  expect detail_cautions(tab)[0].starts_with("P2 at 30 Hz lifts 8.28 m at most")
}
