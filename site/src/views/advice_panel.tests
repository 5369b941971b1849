import test_tabs { BrowserTab, css, open_tab }
import ../reading_back { problems_on }

with test_tabs

fn headlines(tab: BrowserTab) -> List<Text> { tab.texts(css(".headline")) }
fn losses(tab: BrowserTab) -> List<Text> { tab.texts(css(".losses li")) }
fn best_flows(tab: BrowserTab) -> List<Text> { tab.texts(css(".best .rate")) }

test "an inflow gets a pick, its costs and a test of each loss" {
  tab = open_tab("/")
  expect headlines(tab) == ["Run P1", "Still covered"]
  expect tab.texts(css(".loss-test .holds")) == ["Still covered"]
  expect tab.texts(css(".costs b")) == ["427.4", "0.0600", "22.5", "576"]
  expect losses(tab) == [
    "Without P1: P2 gives 406.7 m³/h",
    "Without P2: P1 gives 427.4 m³/h",
    "Without P3: P1 gives 427.4 m³/h",
  ]
}

test "each level has its own pick" {
  tab = open_tab("/")
  tab.type("Expected inflow", "480")
  expect best_flows(tab) == ["534.9", "492.7", "512.0", "534.4"]
  expect headlines(tab) == ["Run P1 + P2", "Not covered"]
  expect tab.texts(css(".loss-test .fails"))
    == ["Not covered", "P2 + P3 is 15.0 m³/h short", "P1 + P3 is 3.2 m³/h short"]
  expect losses(tab) == [
    "Without P1: P2 + P3 is 15.0 m³/h short",
    "Without P2: P1 + P3 is 3.2 m³/h short",
    "Without P3: P1 + P2 gives 534.9 m³/h",
  ]
  tab.type("At water level", "Start, −3.40 m")
  expect headlines(tab) == ["Run P1 + P3", "Still covered"]
}

test "the flow that a cell shows is enough for that inflow, and no more" {
  tab = open_tab("/")
  tab.type("Expected inflow", "427,4")
  expect headlines(tab)[0] == "Run P1"
  tab.type("Expected inflow", "427,5")
  expect headlines(tab)[0] == "Run P1 + P3"
}

test "a pick that settles says so, and names one that doesn't" {
  tab = open_tab("/")
  tab.type("Expected inflow", "200")
  expect headlines(tab)[0] == "Run P3"
  expect tab.is_visible("Sewage may settle. P1 keeps it moving, at 0.0600 kWh/m³.")
  expect losses(tab)[0] == "Without P1: P3 gives 278.6 m³/h, but may settle"
  tab.type("At water level", "High, −2.40 m")
  expect tab.is_visible("Sewage may settle. P1 keeps it moving, at 0.0573 kWh/m³.")
  tab.click("Pipes")
  tab.type("Settles below", "2")
  expect tab.is_visible(
    "Sewage may settle. Nothing in the table meets the inflow without that risk."
  )
}

test "nothing is recommended for an inflow that's too great" {
  tab = open_tab("/")
  tab.type("Expected inflow", "800")
  expect headlines(tab) == ["Nothing is enough", "Not covered"] and best_flows(tab).is_empty()
  expect tab.is_visible("The most in the table is 534.9 m³/h, from P1 + P2.")
}

test "the station isn't written off while a combination is beyond its readings" {
  tab = open_tab("/")
  tab.type("Expected inflow", "800")
  tab.type("At water level", "Overflow, −1.20 m")
  expect headlines(tab) == ["Nothing is known to be enough", "Not covered"]
  expect tab.is_visible("The most in the table is 592.5 m³/h, from P1 + P2 + P3.")
  expect losses(tab) == [
    "Without P1: the readings can't tell",
    "Without P2: P1 + P3 is 265.6 m³/h short",
    "Without P3: the readings can't tell",
  ]
}

test "a loss is told by its own pump's name when an earlier pump is off" {
  tab = open_tab("/")
  tab.click("P1 available")
  expect losses(tab) == ["Without P2: P3 is 121.4 m³/h short", "Without P3: P2 gives 406.7 m³/h"]
}

test "a standby pump that's beyond its readings isn't counted on" {
  tab = open_tab("/")
  tab.click("P3 available")
  tab.type("At water level", "Overflow, −1.20 m")
  expect headlines(tab) == ["Run P1", "Not known to be covered"]
  expect tab.texts(css(".loss-test .doubt")) == ["Not known to be covered"]
  expect losses(tab) == ["Without P1: the readings can't tell", "Without P2: P1 gives 471.5 m³/h"]
  expect tab.is_visible("Left out for lack of data: 1 combination.")
  tab.click("P2 available")
  expect losses(tab) == ["Without P1: nothing is pumped"]
}

test "there's no advice without a valid inflow" {
  tab = open_tab("/")
  tab.type("Expected inflow", "")
  expect headlines(tab).is_empty() and best_flows(tab).is_empty() and problems_on(tab).is_empty()
  tab.type("Expected inflow", "-5")
  expect headlines(tab).is_empty() and problems_on(tab).size == 1
}

test "a mistyped level doesn't turn Not covered into Still covered" {
  tab = open_tab("/")
  tab.type("Expected inflow", "480")
  tab.click("Levels")
  tab.type("Level of level 1", each("-4.2 m", ""))
  expect headlines(tab).is_empty() and losses(tab).is_empty()
  expect tab.texts(css(".advice .wanted-heights li")) == ["Give a valid height for Stop."]
  expect tab.texts(css(".duties th"))
    == ["Pumps", "Start −3.40 m", "High −2.40 m", "Overflow −1.20 m"]
  expect best_flows(tab) == ["492.7", "512.0", "534.4"]
  expect tab.texts(css(".detail h2")) == ["P1 + P3 at Start"]

  tab.type("Level of level 1", "-4.2")
  expect tab.value("At water level") == "Stop"
  expect headlines(tab) == ["Run P1 + P2", "Not covered"]
  expect tab.texts(css(".costs b"))[0] == "534.9"
  expect losses(tab)[1] == "Without P2: P1 + P3 is 3.2 m³/h short"
}

test "a new level holds the advice back from when it's begun until it has a height" {
  tab = open_tab("/")
  tab.type("At water level", "High, −2.40 m")
  tab.click("Levels")
  tab.click("Add level")
  before = tab.texts(css(".recommendation, .loss-test"))
  expect headlines(tab) == ["Run P1", "Still covered"] and tab.texts(css(".costs b"))[0] == "455.2"
  tab.type("Name of level 5", "Alarm")
  expect headlines(tab).is_empty()
  expect tab.texts(css(".advice .wanted-heights li")) == ["Give a valid height for Alarm."]
  tab.type("Level of level 5", "-1.80")
  expect tab.value("At water level") == "High"
  expect tab.texts(css(".recommendation, .loss-test")) == before
}
