import json
import random
import test_tabs { BrowserTab, css, open_tab }
import ./page_helpers { cell_at, costs, headlines, open_with, upload }
import ./sheet/example { example }

with test_tabs

fn chosen_height(tab: BrowserTab) -> Text { tab.texts(css(".surface")).join("") }

test "the advice stays at an unnamed level when another is removed" {
  tab = open_tab("/")
  tab.click("Levels")
  for row in 1..=4 { tab.type("Name of level {row}", "") }
  tab.click(cell_at(1, 2))
  tab.click("Remove level 1")
  expect chosen_height(tab) == "−3.40 m"
  tab.click("Undo")
  expect chosen_height(tab) == "−3.40 m"
}

test "the advice stays at a level whose repeated name loses its number" {
  tab = open_tab("/")
  tab.click("Levels")
  tab.type("Name of level 3", "Stop")
  tab.type("At water level", "Stop (2), −2.40 m")
  tab.click("Remove level 1")
  expect tab.texts(css(".duties th"))
    == ["Pumps", "Start −3.40 m", "Stop −2.40 m", "Overflow −1.20 m"]
  expect (tab.value("At water level"), chosen_height(tab)) == ("Stop", "−2.40 m")
  expect headlines(tab)[0] == "Run P1" and costs(tab)[0] == "455.2"
}

test "a worksheet that's opened is advised on at its lowest level" {
  var other = example()
  other.inflow = "480"
  tab = open_tab("/")
  tab.click(cell_at(3, 4))
  upload(tab, "other.json", json.encode(other).bytes)
  expect tab.texts(css(".headline, .detail h2"))
    == ["Run P1 + P2", "Not covered", "P1 + P2 at Stop"]
}

const confusing_names = ["", "", "Same", "Same", "Level 2", "P2"]

test "through any edits, the advice is for the chosen level or else the lowest" {
  set_time_limit(3m)
  var rng = random.new(each(0..8))
  var depths: List<Int> = [4, 3, 2, 1]
  wanted = 1 + rng.below(3)
  tab = open_tab("/")
  tab.click("Levels")
  for row in 1..=4 {
    tab.type("Name of level {row}", confusing_names[rng.below(6)])
  }

  tab.click(cell_at(1, 5 - wanted))
  while depths.size > 1 {
    at = rng.below(depths.size)
    match rng.below(3) {
      0 => tab.type("Name of level {at + 1}", confusing_names[rng.below(6)])
      1 => {
        for text in ["-", "-{depths[at]}.{rng.below(10)}"] {
          tab.type("Level of level {at + 1}", text)
        }
      }
      else => {
        tab.click("Remove level {at + 1}")
        _ = depths.remove(at)
      }
    }

    expect chosen_height(tab).starts_with("−{if depths.has(wanted) { wanted } else { depths[0] }}.")
  }
}

test "the chosen pump stays chosen as pumps are renamed and removed" {
  set_time_limit(2m)
  var rng = random.new(each(0..8)), sheet = example()
  for edit pump in sheet.pumps { pump.name = confusing_names[rng.below(6)] }
  tab = open_with(sheet)
  tab.click(cell_at(3, 1))
  for _ in 0..2 {
    tab.click(css(".pump .row button:last-child"))
    tab.click(css(".pump:first-of-type .opener"))
    tab.type("Pump name", confusing_names[rng.below(6)])
    expect tab.texts(css(".meeting-label")) == ["278.6"]
  }
}
