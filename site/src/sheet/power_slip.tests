import test_tabs { BrowserTab, css, open_tab }
import ../page_helpers { headlines, problems_on }
import ../notices

fn warning(name: Str, lowest: Str, highest: Str) -> Text {
  "{name}'s powers run from {lowest} to {highest} kW. Check them for a slip."
}

fn in_form(tab: BrowserTab) -> List<Text> { tab.texts(css(".inputs .caution")) }
fn in_results(tab: BrowserTab) -> List<Text> { tab.texts(css(".results .slip")) }

test "a power that's far too high is warned of, and still used" with test_tabs {
  tab = open_tab("/")
  expect in_form(tab).is_empty() and in_results(tab).is_empty()
  tab.type("Power of reading 4", "260")
  expect in_form(tab) == ["P1's powers run from 17.5 to 260 kW. Check them for a slip."]
  expect in_results(tab) == in_form(tab) and problems_on(tab).is_empty()
  expect tab.texts(css(".duties .energy"))[0] == "0.5252"
  expect headlines(tab)[0] == "Run P2"
  tab.click("P1 available")
  expect in_form(tab) == [warning("P1", "17.5", "260")] and in_results(tab).is_empty()
}

test "just five times the lowest is no slip" with test_tabs {
  tab = open_tab("/")
  tab.type("Power of reading 4", "87.5")
  expect in_form(tab).is_empty() and in_results(tab).is_empty()
  tab.type("Power of reading 4", "87.51")
  expect in_form(tab) == [warning("P1", "17.5", "87.51")] and in_results(tab) == in_form(tab)
}

test "a low power is warned of, unless it's already left out" with test_tabs {
  tab = open_tab("/")
  tab.click("Edit P2")
  tab.type("Power of reading 1", "1.78")
  expect in_form(tab) == [warning("P2", "1.78", "26.8")] and in_results(tab) == in_form(tab)
  tab.type("Power of reading 1", "17.8")
  tab.type("Power of reading 4", "2.68")
  expect in_form(tab).is_empty() and in_results(tab).is_empty() and problems_on(tab).size == 1
}

test "each available pump's warning is printed" with test_tabs {
  set_time_limit(2m)
  tab = open_tab("/")
  tab.type("Power of reading 4", "260")
  tab.click("Edit P3")
  tab.type("Power of reading 2", "100,0")
  tab.type("Pump name", "Klein")
  tab.set_printing(true)
  expect in_results(tab) == [warning("P1", "17.5", "260"), warning("Klein", "8.2", "100")]
}

test "a power counts before its reading is finished, and a blank or invalid one doesn't" {
  finished = TypedReading { flow: "0", head: "24", power: "20" }
  expect notices.power_slip("P1", [TypedReading { flow: "450", power: "260" }, finished])
    == warning("P1", "20", "260")
  expect notices.power_slip("P1", [
    TypedReading { power: each("", "0", "260 kW", "10001") },
    finished,
  ]) is none
  expect notices.power_slip("P1", []) is none
}
