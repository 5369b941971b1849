import test_tabs { css, open_tab }
import ../page_helpers { best_flows, cell_text, give_drive, headlines }

with test_tabs

test "a cell that's past a last reading gives its at-least flow, and no energy or mark" {
  tab = open_tab("/")
  expect cell_text(tab, 2, 4) == "Beyond readings At least 450.0 m³/h"
  expect tab.count(css(".at-least")) == 1
  expect best_flows(tab) == ["427.4", "440.2", "455.2", "471.5"]
  tab.type("Expected inflow", "")
  tab.click("Edit P2")
  tab.type("Flow of reading 4", "449.99")
  expect cell_text(tab, 2, 4) == "Beyond readings At least 449.9 m³/h"
}

test "a cell that's before a first reading has no at-least flow" {
  tab = open_tab("/")
  tab.click("Edit P3")
  tab.click("Remove reading 1")
  expect cell_text(tab, 7, 1) == "Beyond readings"
}

test "a cell keeps its 50 Hz figures, and adds its cheapest setting if that's slower" {
  tab = open_tab("/")
  before = tab.texts(css(".duties :is(.rate, .energy, .slow)"))
  give_drive(tab, "P1")
  expect tab.texts(css(".duties :is(.rate, .energy, .slow)")) == before
  expect cell_text(tab, 1, 1)
    == "427.4 m³/h 0.0600 kWh/m³ At 49 Hz: 413.7 m³/h, 0.0581 kWh/m³ Most economical"
  expect tab.texts(css(".best .setting")).map(text => Text(text[..8]))
    == ["At 49 Hz", "At 48 Hz", "At 46 Hz", "At 45 Hz"]
  expect tab.count(css(".pick")) == 4 and tab.count(css(".best .rate")) == 0
  expect cell_text(tab, 2, 1) == "406.7 m³/h 0.0640 kWh/m³"
}

test "the mark stands with the 50 Hz figures where those earned it" {
  tab = open_tab("/")
  give_drive(tab, "P1")
  tab.type("Expected inflow", "420")
  expect cell_text(tab, 1, 1) == "427.4 m³/h 0.0600 kWh/m³ Most economical"
  expect best_flows(tab) == ["427.4"] and tab.count(css(".added .pick")) == 3
}

test "without an inflow, nothing is added" {
  tab = open_tab("/")
  give_drive(tab, "P1")
  tab.type("Expected inflow", each("", "lots"))
  expect tab.count(css(".added, .pick")) == 0
}

test "a cell with a pump shut out adds a setting at which none is" {
  tab = open_tab("/")
  for pump in ["P1", "P2"] { give_drive(tab, pump) }
  tab.type("Expected inflow", "480")
  expect cell_text(tab, 7, 1) == "P3 shut out At 46 Hz: 485.4 m³/h, 0.0912 kWh/m³"
}

test "a cell that's beyond its readings adds a setting that's within them" {
  tab = open_tab("/")
  tab.click("P3 available")
  tab.type("At water level", "Overflow, −1.20 m")
  give_drive(tab, "P2")
  expect cell_text(tab, 2, 4)
    == "Beyond readings At least 450.0 m³/h At 46 Hz: 405.0 m³/h, 0.0512 kWh/m³ Most economical"
  expect tab.is_visible("Left out for lack of data: 1 combination at 50 Hz.")
  tab.type("Expected inflow", "440")
  expect cell_text(tab, 2, 4) == "Beyond readings At least 450.0 m³/h"
  expect tab.is_visible("Left out for lack of data: 1 combination.")
}

test "an unfinished level holds back the advice, but not the added settings" {
  tab = open_tab("/")
  give_drive(tab, "P1")
  tab.click("Levels")
  tab.type("Level of level 4", "")
  expect tab.count(css(".headline, .saving")) == 0 and tab.count(css(".added .pick")) == 3
  tab.type("Name of level 4", "")
  expect headlines(tab) == ["Run P1 at 49 Hz", "Still covered"]
}
