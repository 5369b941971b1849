import test_tabs { BrowserTab, css, open_tab, role }
import ../page_helpers {
  add_pipe, cell_at, cell_text, costs, give_drive, headlines, keep_first_readings, losses,
  open_with, upload,
}
import ../sheet/example { example }

with test_tabs

fn title(tab: BrowserTab) -> Text { tab.texts(css(".detail h2")).join("") }
fn hertz(tab: BrowserTab) -> Text { tab.texts(css(".hertz")).join("") }
fn outcome(tab: BrowserTab) -> Text { tab.texts(css(".outcome")).join("") }
fn cautions(tab: BrowserTab) -> List<Text> { tab.texts(css(".detail .caution")) }

test "a cell shows each pump's part, and the speed in each pipe" {
  tab = open_tab("/")
  tab.click(cell_at(5, 2))
  expect title(tab) == "P1 + P3 at Start"
  expect tab.texts(css(".story")) == [
    "The outlet pressure is 16.33 m: 7.20 m of lift and 9.13 m lost in the main. "
      + "The pumps' solo flows add up to 731.9 m³/h, and together they give 492.7.",
  ]
  expect tab.texts(css(".shares li"))
    == ["P1 378.7 m³/h at 16.90 m, drawing 24.9 kW", "P3 113.9 m³/h at 16.46 m, drawing 10.3 kW"]
  expect tab.texts(css(".speeds li")) == [
    "Station header 1.42 m/s",
    "Polder main 1.08 m/s",
    "Dike crossing 1.38 m/s",
    "P1 Riser 2.14 m/s",
    "P3 Riser 1.00 m/s",
  ]
}

test "each kind of warning is explained" {
  tab = open_tab("/")
  tab.click(cell_at(3, 1))
  expect cautions(tab) == ["Sewage may settle in Polder main, where it moves at 0.61 m/s."]
  tab.click(cell_at(2, 4))
  expect cautions(tab) == [
    "P2 would run past its last reading, at 450.0 m³/h. Test it at a higher flow to fill this cell.",
  ]
  tab.click(cell_at(7, 1))
  expect cautions(tab) == [
    "P3 lifts 18.40 m at most, too little to open its check valve here. It would run and move nothing.",
  ]
  tab.click("Edit P3")
  tab.click("Remove reading 1")
  expect cautions(tab) == [
    "P3 would be pushed back before its first reading, at 100.0 m³/h. Test it at a lower flow to fill this cell.",
  ]
}

test "each pump that's shut out is named, and warned of in turn" {
  tab = open_tab("/")
  tab.click("Levels")
  tab.type("Discharge level", "19")
  tab.type("Expected inflow", "40")
  expect (cell_text(tab, 6, 1), cell_text(tab, 7, 1)) == ("Can't lift", "P2 and P3 shut out")
  tab.click(cell_at(7, 1))
  expect cautions(tab) == [
    "P2 lifts 23.00 m at most, too little to open its check valve here. It would run and move nothing.",
    "P3 lifts 18.40 m at most, too little to open its check valve here. It would run and move nothing.",
  ]
  expect headlines(tab) == ["Run P1", "Not covered"] and costs(tab)[0] == "51.6"
  expect losses(tab)[0] == "Without P1: nothing is pumped"
}

test "a cell that needs data has no chart, and the list of pumps shows which is at fault" {
  tab = open_tab("/")
  expect tab.count(css(".chart")) == 1
  tab.type("Overall efficiency", "")
  tab.click(cell_at(1, 1))
  expect tab.count(css(".chart")) == 0
  expect cautions(tab)
    == ["A pump's readings, own pipes or efficiency are missing or wrong. See Pumps."]
  expect tab.texts(css(".opener .note")) == ["Needs data", "0.0 to 450.0 m³/h", "0.0 to 380.0 m³/h"]
}

// With all of P1's readings, P2 gives 240.3 m³/h here, well within its own.
test "a pump isn't said to pass its readings when that depends on another's" {
  tab = open_tab("/")
  keep_first_readings(tab, "P1", 2)
  keep_first_readings(tab, "P2", 3)
  tab.click(cell_at(4, 1))
  expect cautions(tab) == [
    "P1 may run past its last reading, at 150.0 m³/h. Test it at a higher flow to find out.",
    "P2 may run past its last reading, at 300.0 m³/h. Test it at a higher flow to find out.",
  ]
}

test "the chosen cell stays put, until it's gone or a new inflow is typed" {
  tab = open_tab("/")
  tab.click(cell_at(6, 3))
  tab.click("Remove P1")
  expect title(tab) == "P2 + P3 at High"
  tab.type("Expected inflow", "100")
  expect title(tab) == "P3 at High"
  tab.click(cell_at(2, 3))
  tab.click("P3 available")
  expect title(tab) == "P2 at High"
  tab.click("P2 available")
  expect title(tab) == "" and tab.is_visible("No pump is available.")
}

test "solo flows aren't compared if one of them isn't known" {
  tab = open_tab("/")
  tab.click(cell_at(4, 4))
  expect tab.texts(css(".story"))
    == ["The outlet pressure is 18.09 m: 5.00 m of lift and 13.09 m lost in the main."]
}

// The gauges end at 2.47 m/s, just past the fastest pipe.
test "a slow pipe's bar stops short of the mark" {
  tab = open_tab("/")
  tab.click(cell_at(3, 1))
  expect (tab.attribute(css(".too-slow .bar"), "style") else "").contains("24%")
  expect (tab.attribute(css(".too-slow .limit"), "style") else "").contains("28%")
}

test "a pump that's named like a pair isn't taken for that pair" {
  tab = open_tab("/")
  tab.click("Edit P3")
  tab.type("Pump name", "P1 + P2")
  tab.click(cell_at(4, 1))
  expect tab.texts(css(".meeting-label")) == ["534.9"]
  expect tab.texts(css(".duties .tags"))[2..4] == ["P1 plus P2", "P1 + P2"]
}

test "the detail steps through the frequencies, and the advice and the table stay" {
  tab = open_tab("/")
  expect hertz(tab) == ""
  give_drive(tab, "P1")
  before = tab.texts(css(".advice, .duties"))
  expect (hertz(tab), outcome(tab)) == ("49 Hz", "413.7 m³/h")
  tab.click("1 Hz slower")
  expect (hertz(tab), outcome(tab)) == ("48 Hz", "399.8 m³/h") and cautions(tab).is_empty()
  tab.type("Frequency", "42")
  expect tab.texts(css(".outcome, .meeting-label")) == ["312.2 m³/h", "312.2"]
  expect cautions(tab) == ["Sewage may settle in Polder main, where it moves at 0.69 m/s."]
  expect tab.texts(css(".too-slow.speed, .speeds .too-slow"))
    == ["0.69 m/s", "Polder main 0.69 m/s"]
  expect tab.texts(css(".advice, .duties")) == before
}

test "stepping shows why a slower setting wasn't picked" {
  tab = open_tab("/")
  give_drive(tab, "P1")
  tab.type("Expected inflow", "280")
  tab.type("Frequency", "40")
  expect tab.texts(css(".stepped")) == ["281.0 m³/h, 0.0445 kWh/m³"]
  expect cautions(tab) == ["Sewage may settle in Polder main, where it moves at 0.62 m/s."]
  tab.type("Frequency", "32")
  expect tab.texts(css(".stepped"))[0].ends_with(", 0.0452 kWh/m³")
}

test "stepping needs no inflow, and goes from the lowest frequency to 50 Hz" {
  tab = open_tab("/")
  give_drive(tab, "P1", lowest: "48")
  tab.type("Expected inflow", "")
  expect hertz(tab) == "50 Hz" and tab.is_disabled("1 Hz faster")
  for _ in 0..2 { tab.click("1 Hz slower") }
  expect outcome(tab) == "399.8 m³/h" and tab.is_disabled("1 Hz slower")
  expect tab.attribute("Frequency", "min") == "48"
  tab.click("1 Hz faster")
  expect outcome(tab) == "413.7 m³/h"
}

// Alone at 46 Hz, P1 gives 371.48 m³/h, and P3 has no drive and gives 278.67.
test "the pumps' parts and their solo flows are those of the setting" {
  tab = open_tab("/")
  give_drive(tab, "P1")
  tab.type("Expected inflow", "440")
  expect (title(tab), hertz(tab)) == ("P1 + P3 at Stop", "46 Hz")
  expect tab.texts(css(".shares li"))
    == ["P1 291.7 m³/h at 15.69 m, drawing 18.6 kW", "P3 150.4 m³/h at 15.59 m, drawing 10.9 kW"]
  expect tab.texts(css(".story"))[0]
    .ends_with("add up to 650.1 m³/h, and together they give 442.2.")
}

test "a setting without figures gives its own remark, from the moved readings" {
  tab = open_tab("/")
  give_drive(tab, "P2")
  tab.click(cell_at(2, 4))
  expect (hertz(tab), outcome(tab)) == ("46 Hz", "405.0 m³/h")
  tab.type("Frequency", "48")
  expect outcome(tab) == "429.8 m³/h"
  tab.click("1 Hz faster")
  expect tab.texts(css(".stepped")) == ["Beyond readings"]
  expect outcome(tab) == "Beyond readings" and tab.count(css(".meeting, .shares")) == 0
  expect cautions(tab)[0].starts_with("P2 at 49 Hz would run past its last reading, at 441.0 m³/h.")
  tab.click(cell_at(4, 1))
  tab.type("Frequency", "30")
  expect outcome(tab) == "P2 shut out"
  expect cautions(tab)[0].starts_with("P2 at 30 Hz lifts 8.28 m at most")
}

fn stepped_to_40() -> BrowserTab {
  tab = open_tab("/")
  give_drive(tab, "P1")
  tab.type("Frequency", "40")
  tab
}

test "the detail starts over at another cell or inflow, and also on going back" {
  tab = stepped_to_40()
  match each(0..4) {
    0 => {
      tab.click(cell_at(1, 2))
      expect hertz(tab) == "48 Hz"
      tab.type("At water level", "Stop, −4.20 m")
    }
    1 => {
      tab.click(cell_at(2, 1))
      expect hertz(tab) == ""
      tab.click(cell_at(1, 1))
    }
    2 => {
      tab.type("Expected inflow", "280")
      expect hertz(tab) == "43 Hz"
      tab.type("Frequency", "40")
      tab.click("Undo")
    }
    else => {
      tab.type("Lowest frequency", "45")
      expect hertz(tab) == "49 Hz"
      tab.type("Lowest frequency", "30")
    }
  }

  expect (title(tab), hertz(tab)) == ("P1 at Stop", "49 Hz")
}

test "the frequency outlasts an undo, but not opening a file, even of the same worksheet" {
  tab = open_tab("/")
  give_drive(tab, "P1")
  tab.click("Save to file")
  saved = tab.downloads()[0]
  tab.type("Frequency", "42")
  tab.click("Pipes")
  tab.type("Diameter of pipe 2", "410")
  expect (hertz(tab), outcome(tab)) == ("42 Hz", "319.8 m³/h")
  tab.click("Undo")
  expect (hertz(tab), outcome(tab)) == ("42 Hz", "312.2 m³/h")
  upload(tab, saved.name, saved.body)
  tab.click("Replace")
  expect (hertz(tab), outcome(tab)) == ("49 Hz", "413.7 m³/h")
}

test "a step outlasts other edits, but doesn't pass to what takes its cell's place" {
  tab = stepped_to_40()
  tab.click(cell_at(1, 1))
  tab.type("Pump name", "Noord")
  tab.type("Power of reading 1", "18")
  give_drive(tab, "P2")
  expect (title(tab), hertz(tab)) == ("Noord at Stop", "40 Hz")
  if each(false, true) {
    tab.click("Edit Noord")
    tab.click("Remove Noord")
    expect (title(tab), hertz(tab)) == ("P2 at Stop", "50 Hz")
  } else {
    tab.click("Levels")
    tab.click("Remove level 1")
    expect (title(tab), hertz(tab)) == ("Noord at Start", "48 Hz")
  }
}

test "a step outlasts a number that's typed key by key" {
  (form, field, keys, flow) = each(
    ("Pipes", "Diameter of pipe 2", "410", "319.8"),
    ("Pipes", "Friction of pipe 2", "0.022", "306.4"),
    ("Levels", "Discharge level", "3.80", "312.2"),
  )
  tab = open_tab("/")
  give_drive(tab, "P1")
  tab.click(cell_at(1, 1))
  tab.type("Frequency", "42")
  tab.click(form)
  tab.type(field, "")
  tab.type(field, keys)
  expect (hertz(tab), outcome(tab)) == ("42 Hz", "{flow} m³/h")
  if keys == "410" {
    expect cautions(tab) == ["Sewage may settle in Polder main, where it moves at 0.67 m/s."]
  }
}

// On the way, these leave no table, no drive or no column, or move the pick or the lowest level.
const numbers: List<(Text, Text, Text)> = [
  ("Pumps", "Flow of reading 4", "460"),
  ("Pumps", "Head of reading 4", "15.2"),
  ("Pumps", "Power of reading 4", "25.5"),
  ("Pumps", "Power of reading 4", "52"),
  ("Pumps", "Length of own pipe 1", "0.5"),
  ("Pumps", "Diameter of own pipe 1", "260"),
  ("Pumps", "Friction of own pipe 1", "0.0185"),
  ("Pumps", "Fittings of own pipe 1", "1,5"),
  ("Pumps", "Overall efficiency", "100"),
  ("Pumps", "Lowest frequency", "35"),
  ("Pumps", "Lowest frequency", "45"),
  ("Pipes", "Length of pipe 2", "2500"),
  ("Pipes", "Diameter of pipe 3", "360"),
  ("Pipes", "Friction of pipe 1", "0.03"),
  ("Pipes", "Fittings of pipe 2", "7.5"),
  ("Pipes", "Settles below", "0.6"),
  ("Levels", "Level of level 1", "-4.3"),
  ("Levels", "Level of level 1", "-1.5"),
  ("Levels", "Level of level 2", "-45e-1"),
  ("Levels", "Level of level 2", "-35e-1"),
  ("Levels", "Discharge level", "-0.5"),
]

test "typing any number key by key leaves the detail as pasting it does" {
  set_time_limit(5m)
  (form, field, text) = numbers[each(0..numbers.size)]
  is_cell_chosen = each(false, true)

  // It's a small station, since its table is worked out at every key.
  var sheet = example(), details = List<(Text, Text)>()
  sheet.pumps.truncate(2)
  sheet.levels.truncate(2)
  sheet.pumps[0].lowest_frequency = "40"
  for browser in ["typed", "pasted"] {
    tab = open_with(sheet, browser: browser)
    if is_cell_chosen { tab.click(cell_at(1, 1)) }
    tab.type("Frequency", "42")
    tab.click(role(:tab, form))
    tab.focus(field)
    if browser == "typed" {
      tab.type(field, text)
    } else {
      tab.press("ctrl+a")
      tab.paste(field, text)
    }

    at_once = (title(tab), hertz(tab))
    tab.click(role(:tab, form))
    expect tab.value(field) == text and (title(tab), hertz(tab)) == at_once
    details.push(at_once)
  }

  expect details[0] == details[1]
  expect (details[0].1 == "42 Hz") == (details[0].0 == "P1 at Stop" and text != "45")
}

test "a step outlasts the time without a table, as while a new pipe is filled in" {
  tab = stepped_to_40()
  tab.click("Pipes")
  add_pipe(tab, 4)
  expect hertz(tab) == "40 Hz"
}

test "a finished edit that shows another cell or takes the drive away still ends the step" {
  tab = stepped_to_40()
  match each(0..3) {
    0 => {
      tab.type("Power of reading 4", "52")
      expect title(tab) == "P1 + P3 at Stop"
      tab.focus("Power of reading 3")
      tab.type("Power of reading 4", "26.0")
    }
    1 => {
      tab.type("Lowest frequency", "")
      tab.focus("Pump name")
      tab.type("Lowest frequency", "30")
    }
    else => for _ in 0..2 { tab.click("P1 available") }
  }

  expect (title(tab), hertz(tab)) == ("P1 at Stop", "49 Hz")
}
