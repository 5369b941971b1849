import test_tabs { css, open_tab }
import ./page_helpers { give_drive, headlines, unfold_pump }

with test_tabs

test "the results say which unfinished entries they leave out" {
  tab = open_tab("/")
  expect tab.count(css(".caution")) == 0
  tab.type("Power of reading 2", "20 kW")
  tab.click("Levels")
  tab.type("Level of level 4", "")
  expect tab.texts(css(".caution"))
    == ["Unfinished, and left out of these results: the power in 1 reading of P1, 1 level."]
}

test "between the advice and the table stand what's left out, and then levels and powers to check" {
  tab = open_tab("/")
  tab.type("Power of reading 4", "260")
  unfold_pump(tab, "P2")
  for row in [1, 2] { tab.type("Power of reading {row}", "x") }
  give_drive(tab, "P3", lowest: "29")
  tab.click("Levels")
  tab.type("Level of level 4", "4.20")
  expect headlines(tab)[0] == "Run P2"
  expect tab.texts(css(".advice ~ .caution:has(~ .workings)")) == [
    "Unfinished, and left out of these results: the power in 2 readings of P2, "
      + "the lowest frequency of P3 (it stays at 50 Hz).",
    "Overflow, +4.20 m, is above the discharge level. Check its sign.",
    "P1's powers run from 17.5 to 260 kW. Check them for a slip.",
  ]
}
