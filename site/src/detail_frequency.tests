import test_tabs { BrowserTab, open_tab, role }
import ./page_helpers {
  add_pipe, cell_at, detail_cautions, detail_hertz, detail_title, give_drive, open_with,
  sketched_outcome, upload,
}
import ./sheet/example { example }

with test_tabs

// On the way, these leave no table, no drive or no column, or move the pick or the lowest level.
const numbers: List<(Text, Text, Text)> = [
  ("Pumps", "Flow of reading 4", "460"),
  ("Pumps", "Head of reading 4", "15.2"),
  ("Pumps", "Power of reading 4", "25.5"),
  ("Pumps", "Power of reading 4", "52"),
  ("Pumps", "Length of own pipe 1", "0.5"),
  ("Pumps", "Diameter of own pipe 1", "260"),
  ("Pumps", "Friction of own pipe 1", "0.0185"),
  ("Pumps", "Fittings of own pipe 1", "1,5"),
  ("Pumps", "Overall efficiency", "100"),
  ("Pumps", "Lowest frequency", "35"),
  ("Pumps", "Lowest frequency", "45"),
  ("Pipes", "Length of pipe 2", "2500"),
  ("Pipes", "Diameter of pipe 3", "360"),
  ("Pipes", "Friction of pipe 1", "0.03"),
  ("Pipes", "Fittings of pipe 2", "7.5"),
  ("Pipes", "Settles below", "0.6"),
  ("Levels", "Level of level 1", "-4.3"),
  ("Levels", "Level of level 1", "-1.5"),
  ("Levels", "Level of level 2", "-45e-1"),
  ("Levels", "Level of level 2", "-35e-1"),
  ("Levels", "Discharge level", "-0.5"),
]

fn stepped_to_40() -> BrowserTab {
  tab = open_tab("/")
  give_drive(tab, "P1")
  tab.type("Frequency", "40")
  tab
}

test "the detail starts over at another cell or inflow, and also on going back" {
  tab = stepped_to_40()
  match each(0..4) {
    0 => {
      tab.click(cell_at(1, 2))
      expect detail_hertz(tab) == "48 Hz"
      tab.type("At water level", "Stop, −4.20 m")
    }
    1 => {
      tab.click(cell_at(2, 1))
      expect detail_hertz(tab) == ""
      tab.click(cell_at(1, 1))
    }
    2 => {
      tab.type("Expected inflow", "280")
      expect detail_hertz(tab) == "43 Hz"
      tab.type("Frequency", "40")
      tab.click("Undo")
    }
    else => {
      tab.type("Lowest frequency", "45")
      expect detail_hertz(tab) == "49 Hz"
      tab.type("Lowest frequency", "30")
    }
  }

  expect (detail_title(tab), detail_hertz(tab)) == ("P1 at Stop", "49 Hz")
}

test "the frequency outlasts an undo, but not opening a file, even of the same worksheet" {
  tab = open_tab("/")
  give_drive(tab, "P1")
  tab.click("Save to file")
  saved = tab.downloads()[0]
  tab.type("Frequency", "42")
  tab.click("Pipes")
  tab.type("Diameter of pipe 2", "410")
  expect (detail_hertz(tab), sketched_outcome(tab)) == ("42 Hz", "319.8 m³/h")
  tab.click("Undo")
  expect (detail_hertz(tab), sketched_outcome(tab)) == ("42 Hz", "312.2 m³/h")
  upload(tab, saved.name, saved.body)
  tab.click("Replace")
  expect (detail_hertz(tab), sketched_outcome(tab)) == ("49 Hz", "413.7 m³/h")
}

test "a step outlasts other edits, but doesn't pass to what takes its cell's place" {
  tab = stepped_to_40()
  tab.click(cell_at(1, 1))
  tab.type("Pump name", "Noord")
  tab.type("Power of reading 1", "18")
  give_drive(tab, "P2")
  expect (detail_title(tab), detail_hertz(tab)) == ("Noord at Stop", "40 Hz")
  if each(false, true) {
    tab.click("Edit Noord")
    tab.click("Remove Noord")
    expect (detail_title(tab), detail_hertz(tab)) == ("P2 at Stop", "50 Hz")
  } else {
    tab.click("Levels")
    tab.click("Remove level 1")
    expect (detail_title(tab), detail_hertz(tab)) == ("Noord at Start", "48 Hz")
  }
}

test "a step outlasts a number that's typed key by key" {
  (form, field, keys, flow) = each(
    ("Pipes", "Diameter of pipe 2", "410", "319.8"),
    ("Pipes", "Friction of pipe 2", "0.022", "306.4"),
    ("Levels", "Discharge level", "3.80", "312.2"),
  )
  tab = open_tab("/")
  give_drive(tab, "P1")
  tab.click(cell_at(1, 1))
  tab.type("Frequency", "42")
  tab.click(form)
  tab.type(field, "")
  tab.type(field, keys)
  expect (detail_hertz(tab), sketched_outcome(tab)) == ("42 Hz", "{flow} m³/h")
  if keys == "410" {
    expect detail_cautions(tab) == ["Sewage may settle in Polder main, where it moves at 0.67 m/s."]
  }
}

test "typing any number key by key leaves the detail as pasting it does" {
  set_time_limit(5m)
  (form, field, text) = numbers[each(0..numbers.size)]
  is_cell_chosen = each(false, true)

  // It's a small station, since its table is worked out at every key.
  var sheet = example(), details = List<(Text, Text)>()
  sheet.pumps.truncate(2)
  sheet.levels.truncate(2)
  sheet.pumps[0].lowest_frequency = "40"
  for browser in ["typed", "pasted"] {
    tab = open_with(sheet, browser: browser)
    if is_cell_chosen { tab.click(cell_at(1, 1)) }
    tab.type("Frequency", "42")
    tab.click(role(:tab, form))
    tab.focus(field)
    if browser == "typed" {
      tab.type(field, text)
    } else {
      tab.press("ctrl+a")
      tab.paste(field, text)
    }

    at_once = (detail_title(tab), detail_hertz(tab))
    tab.click(role(:tab, form))
    expect tab.value(field) == text and (detail_title(tab), detail_hertz(tab)) == at_once
    details.push(at_once)
  }

  expect details[0] == details[1]
  expect (details[0].1 == "42 Hz") == (details[0].0 == "P1 at Stop" and text != "45")
}

test "a step outlasts the time without a table, as while a new pipe is filled in" {
  tab = stepped_to_40()
  tab.click("Pipes")
  add_pipe(tab, 4)
  expect detail_hertz(tab) == "40 Hz"
}

test "a finished edit that shows another cell or takes the drive away still ends the step" {
  tab = stepped_to_40()
  match each(0..3) {
    0 => {
      tab.type("Power of reading 4", "52")
      expect detail_title(tab) == "P1 + P3 at Stop"
      tab.focus("Power of reading 3")
      tab.type("Power of reading 4", "26.0")
    }
    1 => {
      tab.type("Lowest frequency", "")
      tab.focus("Pump name")
      tab.type("Lowest frequency", "30")
    }
    else => for _ in 0..2 { tab.click("P1 available") }
  }

  expect (detail_title(tab), detail_hertz(tab)) == ("P1 at Stop", "49 Hz")
}
