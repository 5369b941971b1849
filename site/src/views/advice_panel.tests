// The pick and the loss test, within the readings and at 50 Hz. The other advice_*.tests go on from
// there.
import test_tabs { css, open_tab }
import ../page_helpers { best_flows, costs, headlines, losses, problems_on, recommendation }

with test_tabs

test "an inflow gets a pick, its costs and a test of each loss" {
  tab = open_tab("/")
  expect headlines(tab) == ["Run P1", "Still covered"]
  expect tab.texts(css(".loss-test .holds")) == ["Still covered"]
  expect costs(tab) == ["427.4", "0.0600", "22.5", "576"]
  expect losses(tab) == [
    "Without P1: P2 gives 406.7 m³/h",
    "Without P2: P1 gives 427.4 m³/h",
    "Without P3: P1 gives 427.4 m³/h",
  ]
}

test "each level has its own pick" {
  tab = open_tab("/")
  tab.type("Expected inflow", "480")
  expect best_flows(tab) == ["534.9", "492.7", "512.0", "534.4"]
  expect headlines(tab) == ["Run P1 + P2", "Not covered"]
  expect tab.texts(css(".loss-test .fails"))
    == ["Not covered", "P2 + P3 is 15.0 m³/h short", "P1 + P3 is 3.2 m³/h short"]
  expect losses(tab) == [
    "Without P1: P2 + P3 is 15.0 m³/h short",
    "Without P2: P1 + P3 is 3.2 m³/h short",
    "Without P3: P1 + P2 gives 534.9 m³/h",
  ]
  tab.type("At water level", "Start, −3.40 m")
  expect headlines(tab) == ["Run P1 + P3", "Still covered"]
}

test "the flow that a cell shows is enough for that inflow, and no more" {
  tab = open_tab("/")
  tab.type("Expected inflow", "427,4")
  expect headlines(tab)[0] == "Run P1"
  tab.type("Expected inflow", "427,5")
  expect headlines(tab)[0] == "Run P1 + P3"
}

test "a pick that settles says so, and names one that doesn't" {
  tab = open_tab("/")
  tab.type("Expected inflow", "200")
  expect headlines(tab)[0] == "Run P3"
  expect tab.is_visible("Sewage may settle. P1 keeps it moving, at 0.0600 kWh/m³.")
  expect losses(tab)[0] == "Without P1: P3 gives 278.6 m³/h, but may settle"
  tab.type("At water level", "High, −2.40 m")
  expect tab.is_visible("Sewage may settle. P1 keeps it moving, at 0.0573 kWh/m³.")
  tab.click("Pipes")
  tab.type("Settles below", "2")
  expect tab.is_visible(
    "Sewage may settle. Nothing in the table meets the inflow without that risk."
  )
}

test "nothing is recommended for an inflow that's too great" {
  tab = open_tab("/")
  tab.type("Expected inflow", "800")
  expect headlines(tab) == ["Nothing is enough", "Not covered"] and best_flows(tab).is_empty()
  expect tab.is_visible("The most in the table is 534.9 m³/h, from P1 + P2.")
}

test "a loss is told by its own pump's name when an earlier pump is off" {
  tab = open_tab("/")
  tab.click("P1 available")
  expect losses(tab) == ["Without P2: P3 is 121.4 m³/h short", "Without P3: P2 gives 406.7 m³/h"]
}

test "a clean way is ruled out where every cell at that level is known" {
  tab = open_tab("/")
  tab.click("Pipes")
  tab.type("Settles below", "1.5")
  expect recommendation(tab)[2]
    == "Sewage may settle. Nothing in the table meets the inflow without that risk."
}

test "there's no advice without a valid inflow" {
  tab = open_tab("/")
  tab.type("Expected inflow", "")
  expect headlines(tab).is_empty() and best_flows(tab).is_empty() and problems_on(tab).is_empty()
  tab.type("Expected inflow", "-5")
  expect headlines(tab).is_empty() and problems_on(tab).size == 1
}
