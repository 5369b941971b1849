import test_tabs { css, open_tab }
import ../page_helpers { costs, flows_in, headlines, problems_on }

with test_tabs

test "a pump that's switched off leaves the table" {
  tab = open_tab("/")
  tab.click("P2 available")
  expect tab.texts(css(".duties .tags")) == ["P1", "P3", "P1 + P3"]
  expect flows_in(tab, 3)[0] == "476.8"
}

test "without its last reading, a pump has no flow beyond the one before" {
  tab = open_tab("/")
  tab.click("Remove reading 5")
  beyond = "Beyond readings At least 450.0 m³/h"
  expect flows_in(tab, 1) == ["427.4", "440.2", beyond, beyond]
}

test "a mistyped reading is explained, and the other pumps keep their figures" {
  tab = open_tab("/")
  tab.type("Head of reading 3", "190")
  expect problems_on(tab)[0] == "Row 3: Power is too low for this flow and head. Check all three."
  expect problems_on(tab)[1].starts_with("The head doesn't fall from 150.0 to 300.0 m³/h.")
  expect flows_in(tab, 1)[0] == "Needs data" and flows_in(tab, 2)[0] == "406.7"
  tab.type("Flow of reading 3", "150")
  expect problems_on(tab) == [
    "Row 3: Power is too low for this flow and head. Check all three.",
    "Two readings are at 150.0 m³/h. Keep one of them.",
  ]
}

test "a half-typed reading holds its pump back until it's finished" {
  tab = open_tab("/")
  tab.type("Head of reading 2", "22 m")
  expect problems_on(tab) == ["Row 2: Head must be from 0 to 500, with at most 3 decimals."]
  expect flows_in(tab, 1)[0] == "Needs data" and flows_in(tab, 2)[0] == "406.7"
  expect headlines(tab) == ["Run P2", "Not known to be covered"]
  expect tab.is_visible("Left out for lack of data: 4 combinations.")
  tab.type("Head of reading 2", "22")
  expect flows_in(tab, 1)[0] == "427.4"
}

// 15.600 m × 9.81 / 3600 is 0.04251 kWh/m³.
test "energy is marked as an estimate where the power is missing" {
  tab = open_tab("/")
  tab.type("Power of reading 3", "")
  tab.type("Overall efficiency", "50")
  expect tab.texts(css(".duties .energy"))[..4] == ["≈0.0850", "≈0.0832", "0.0573", "0.0557"]
}

test "a mistyped power changes no flow, and the results say that they do without it" {
  tab = open_tab("/")
  tab.type("Power of reading 3", "23,625")
  tab.type("Overall efficiency", "50")
  expect flows_in(tab, 1) == ["427.4", "440.2", "455.2", "471.5"]
  expect tab.texts(css(".duties .energy"))[..4] == ["≈0.0850", "≈0.0832", "0.0573", "0.0557"]
  expect problems_on(tab) == ["Row 3: Power must be from 0.01 to 10000, with at most 2 decimals."]
  expect tab.is_visible("Unfinished, and left out of these results: the power in 1 reading of P1.")
}

// Lifting 450 m³/h by 13.7 m takes 16.8 kW, before any loss.
test "a power that's too low to be true doesn't win the pick" {
  tab = open_tab("/")
  tab.click("Edit P2")
  tab.type("Power of reading 4", "2.68")
  expect headlines(tab)[0] == "Run P1"
  expect flows_in(tab, 2)[0] == "406.7" and tab.texts(css(".duties .energy"))[4] == "≈0.0624"
  expect problems_on(tab) == ["Row 4: Power is too low for this flow and head. Check all three."]
  expect tab.is_visible("Unfinished, and left out of these results: the power in 1 reading of P2.")
  expect tab.is_visible("P2 is also enough, but its ≈0.0624 kWh/m³ is only an estimate.")
}

test "a new pump takes the first free name, and needs readings" {
  tab = open_tab("/")
  tab.click("Remove P1")
  tab.click("Add pump")
  expect tab.texts(css(".duties .tags"))[..3] == ["P2", "P3", "P1"]
  expect problems_on(tab) == ["A curve needs at least two readings."]
}

test "six pumps show 63 different combinations, even if two have one name" {
  tab = open_tab("/")
  for name in ["P1", "P4", "P5"] { tab.click("Copy {name}") }
  tab.type("Pump name", "P1")
  shown = tab.texts(css(".duties .tags"))
  expect shown.size == 63 and Set.of(shown).size == 63
  expect tab.is_disabled("Add pump") and tab.is_disabled("Copy P1 (2)")
}

test "a mistyped lowest frequency is marked, and its pump stays at 50 Hz" {
  tab = open_tab("/")
  expect tab.attribute("Lowest frequency", "aria-invalid") == "false"
  tab.type("Lowest frequency", each("29", "50", "42.5", "40 Hz"))
  expect tab.attribute("Lowest frequency", "aria-invalid") == "true"
  expect problems_on(tab) == ["Lowest frequency must be a whole number from 30 to 49."]
  expect tab.texts(css(".caution")) == [
    "Unfinished, and left out of these results: the lowest frequency of P1 (it stays at 50 Hz).",
  ]
  expect headlines(tab)[0] == "Run P1" and costs(tab)[0] == "427.4"
  tab.type("Lowest frequency", "30")
  expect tab.count(css(".problem, .caution")) == 0
}

test "a lowest frequency is undone, saved and copied with its pump" {
  tab = open_tab("/")
  for text in ["3", "35"] { tab.type("Lowest frequency", text) }
  tab.click("Undo")
  expect tab.value("Lowest frequency") == ""
  tab.click("Redo")
  tab.reload()
  expect tab.value("Lowest frequency") == "35"
  tab.click("Copy P1")
  expect tab.is_visible("Remove P4") and tab.value("Lowest frequency") == "35"
  tab.click("Edit P2")
  expect tab.value("Lowest frequency") == ""
}
