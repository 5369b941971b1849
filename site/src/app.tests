import test_tabs { BrowserTab, css, open_blank_tab, open_tab }
import ./page_helpers { costs, flows_in, give_drive, headlines, losses, open_with }
import ./sheet/example { example }
import ./sheet/sheet { TypedLevel, TypedPump }

with test_tabs

fn figures_in(tab: BrowserTab, row: Int) -> Text {
  tab.texts(css(".duties tr:nth-child({row}) :is(.rate, .energy, .blank)")).join(" ")
}

test "the table has each combination's flow and energy at each level" {
  tab = open_tab("/")
  expect tab.texts(css(".duties .tags"))
    == ["P1", "P2", "P3", "P1 + P2", "P1 + P3", "P2 + P3", "P1 + P2 + P3"]
  expect tab.texts(css(".duties th"))
    == ["Pumps", "Stop −4.20 m", "Start −3.40 m", "High −2.40 m", "Overflow −1.20 m"]
  expect List.filled_by(7, i => figures_in(tab, i + 1)) == [
    "427.4 0.0600 440.2 0.0587 455.2 0.0573 471.5 0.0557",
    "406.7 0.0640 419.7 0.0626 435.6 0.0609 Beyond readings At least 450.0 m³/h",
    "278.6 0.0457 291.7 0.0442 306.7 0.0425 323.2 0.0408",
    "534.9 0.0868 550.2 0.0849 568.5 0.0828 589.9 0.0805",
    "476.8 0.0731 492.7 0.0713 512.0 0.0692 534.4 0.0670",
    "465.0 0.0760 481.1 0.0740 500.7 0.0718 523.4 0.0695",
    "P3 shut out P3 shut out 568.9 0.0972 592.5 0.0940",
  ]
}

test "the example in README.md runs as shown" {
  tab = open_tab("/")
  expect [1, 2, 4].map(row => flows_in(tab, row)[0]) == ["427.4", "406.7", "534.9"]
  expect headlines(tab) == ["Run P1", "Still covered"]
    and costs(tab)[1..] == ["0.0600", "22.5", "576"]
  tab.type("Expected inflow", "480")
  expect headlines(tab) == ["Run P1 + P2", "Not covered"] and costs(tab)[1] == "0.0868"
  expect losses(tab) == [
    "Without P1: P2 + P3 is 15.0 m³/h short",
    "Without P2: P1 + P3 is 3.2 m³/h short",
    "Without P3: P1 + P2 gives 534.9 m³/h",
  ]
  tab.type("At water level", "Start, −3.40 m")
  expect headlines(tab) == ["Run P1 + P3", "Still covered"] and costs(tab)[0] == "492.7"
}

test "cells warn where sewage is slow enough to settle" {
  tab = open_tab("/")
  expect tab.texts(css(".duties .slow"))
    == ["0.61", "0.64", "0.67", "0.01", "0.10"].map(speed => "Settles, {speed} m/s")
}

test "the page fits a phone, with the advice on its first screen" {
  tab = open_blank_tab()
  tab.resize(375, 800)
  tab.visit("/")
  expect tab.bounding_box(css(".recommendation")).y < 700.0
  for part in ["Edit P1", "Pipes", "Levels"] {
    tab.click(part)
    expect not tab.overflows_horizontally(css("html"))
  }
}

test "random use never breaks the page" {
  set_time_limit(5m)
  tab = open_tab("/")
  tab.click(each("Copy P1", "Remove P1", "Pipes", "Levels"))
  tab.run_random_steps(40)
}

test "random use never breaks a page that has drives" {
  set_time_limit(5m)
  tab = open_tab("/")
  give_drive(tab, "P1")
  tab.click(each("Copy P1", "Edit P1", "Levels"))
  tab.run_random_steps(40)
}

test "with six drives and twelve levels, each level has its pick" {
  set_time_limit(3m)
  var sheet = example()
  sheet.pumps = List.filled(6, TypedPump { ..sheet.pumps[0], name: "", lowest_frequency: "30" })
  for tenths in 2..10 { sheet.levels.push(TypedLevel { height: "-0.{tenths}" }) }
  tab = open_with(sheet)
  expect tab.count(css(".duty")) == 63 * 12 and tab.count(css(".pick")) == 12
  expect headlines(tab) == ["Run P1 at 49 Hz", "Still covered"]
}

test "the largest worksheet fills all its cells as it's typed in" {
  set_time_limit(2m)
  tab = open_tab("/")
  for name in ["P1", "P4", "P5"] { tab.click("Copy {name}") }
  tab.click("Levels")
  tab.click("Add level")
  tab.paste("Level of level 5", "-1\n-0.9\n-0.8\n-0.7\n-0.6\n-0.5\n-0.4\n-0.3")
  for text in ["1", "2", "2.5", "3"] { tab.type("Discharge level", text) }
  expect tab.count(css(".duty")) == 63 * 12
  expect figures_in(tab, 1).starts_with("440.2 0.0587")
}
