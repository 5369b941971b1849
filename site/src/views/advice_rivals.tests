// The estimate that a measured pick has beaten.
import test_tabs { css, open_tab }
import ../page_helpers { costs, headlines, rivals }

with test_tabs

test "a measured pick names the estimate that it beat, and an estimated pick doesn't" {
  tab = open_tab("/")
  expect rivals(tab).is_empty()
  tab.type("Power of reading 4", "")
  expect headlines(tab)[0] == "Run P2" and costs(tab)[1] == "0.0640"
  expect rivals(tab) == ["P1 is also enough, but its ≈0.0654 kWh/m³ is only an estimate."]
  tab.type("At water level", "Overflow, −1.20 m")
  expect headlines(tab)[0] == "Run P1" and costs(tab)[1] == "≈0.0597"
  expect rivals(tab).is_empty()
}

test "an estimate that falls short is no rival" {
  tab = open_tab("/")
  tab.click("Edit P3")
  for row in 1..=5 { tab.type("Power of reading {row}", "") }
  expect headlines(tab)[0] == "Run P1" and costs(tab)[1] == "0.0600"
  expect rivals(tab) == ["P1 + P3 is also enough, but its ≈0.0674 kWh/m³ is only an estimate."]
  tab.type("Expected inflow", "480")
  expect headlines(tab)[0] == "Run P1 + P2" and rivals(tab).is_empty()
}

test "a pick that settles names its rival too" {
  tab = open_tab("/")
  tab.type("Power of reading 4", "")
  tab.type("Expected inflow", "200")
  expect tab.texts(css(".recommendation .caution")) == [
    "Sewage may settle. P2 keeps it moving, at 0.0640 kWh/m³.",
    "P1 is also enough, but its ≈0.0654 kWh/m³ is only an estimate.",
  ]
}
