// The advice and the loss test where pumps have drives.
import test_tabs { BrowserTab, css, open_tab, role }
import ../page_helpers { costs, give_drive, headlines, losses, rivals }

with test_tabs

fn savings(tab: BrowserTab) -> List<Text> { tab.texts(css(".saving")) }

test "a drive slows the pick, and the saving is given" {
  tab = open_tab("/")
  expect savings(tab).is_empty()
  give_drive(tab, "P1")
  expect headlines(tab) == ["Run P1 at 49 Hz", "Still covered"]
  expect costs(tab) == ["413.7", "0.0581", "23.2", "558"]
  expect savings(tab) == ["Saves 18 kWh a day against P1 at 50 Hz."]
  tab.type("Expected inflow", "420")
  expect headlines(tab)[0] == "Run P1 at 50 Hz" and savings(tab).is_empty()
}

test "a pump isn't slowed to where sewage settles, though a pick at 50 Hz may settle" {
  tab = open_tab("/")
  give_drive(tab, "P1")
  tab.type("Expected inflow", "280")
  expect headlines(tab)[0] == "Run P1 at 43 Hz" and costs(tab)[0] == "327.4"
  expect savings(tab) == ["Saves 78 kWh a day against P1 at 50 Hz."]
  tab.type("Expected inflow", "250")
  expect headlines(tab)[0] == "Run P3" and costs(tab)[1] == "0.0457" and savings(tab).is_empty()
  expect tab.is_visible("Sewage may settle. P1 at 43 Hz keeps it moving, at 0.0484 kWh/m³.")
}

test "the pick is the cheapest frequency, not the slowest, and never below the lowest" {
  tab = open_tab("/")
  give_drive(tab, "P1")
  tab.click("Pipes")
  tab.type("Settles below", "0")
  tab.type("Expected inflow", "100")
  expect headlines(tab)[0] == "Run P1 at 35 Hz" and costs(tab)[..2] == ["192.9", "0.0411"]
  tab.click(role(:tab, "Pumps"))
  give_drive(tab, "P1", lowest: "40")
  expect headlines(tab)[0] == "Run P1 at 40 Hz" and costs(tab)[..2] == ["281.0", "0.0445"]
}

test "a saving that rounds to nothing is left out" {
  tab = open_tab("/")
  give_drive(tab, "P1", lowest: "40")
  tab.click("Pipes")
  tab.type("Settles below", "0")
  tab.type("Expected inflow", "10")
  expect headlines(tab)[0] == "Run P1 at 40 Hz" and savings(tab).is_empty()

  // At 20 m³/h it's under 1 kWh, but rounds up.
  tab.type("Expected inflow", each("20", "30"))
  expect savings(tab) == ["Saves 1 kWh a day against P3."]
}

test "a slowed pump runs with one that has no drive, and so does a fallback" {
  tab = open_tab("/")
  give_drive(tab, "P1")
  tab.type("Expected inflow", "440")
  expect headlines(tab)[0] == "Run P1 at 46 Hz + P3" and costs(tab)[..2] == ["442.2", "0.0667"]
  expect losses(tab) == [
    "Without P1: P2 + P3 gives 465.0 m³/h",
    "Without P2: P1 at 46 Hz + P3 gives 442.2 m³/h",
    "Without P3: P1 at 43 Hz + P2 gives 467.7 m³/h",
  ]
}

test "two drives run at one frequency, which is below neither's lowest" {
  tab = open_tab("/")
  for pump in ["P1", "P2"] { give_drive(tab, pump) }
  tab.type("Expected inflow", "480")
  expect headlines(tab)[0] == "Run P1 at 47 Hz + P2 at 47 Hz"
  expect costs(tab)[..2] == ["483.2", "0.0790"]
  tab.type("Expected inflow", "600")
  expect headlines(tab) == ["Nothing is enough", "Not covered"]
  expect tab.is_visible("The most in the table is 534.9 m³/h, from P1 at 50 Hz + P2 at 50 Hz.")
  expect losses(tab)[0] == "Without P1: P2 at 50 Hz + P3 is 135.0 m³/h short"
  tab.type("Expected inflow", "480")
  give_drive(tab, "P2", lowest: "49")
  expect headlines(tab)[0] == "Run P1 at 49 Hz + P2 at 49 Hz"
  expect costs(tab)[..2] == ["517.9", "0.0841"]
}

test "a pump that's beyond its readings at 50 Hz is counted on where it's within them" {
  tab = open_tab("/")
  tab.click("P3 available")
  tab.type("At water level", "Overflow, −1.20 m")
  give_drive(tab, "P2")
  expect headlines(tab) == ["Run P2 at 46 Hz", "Still covered"]
  expect costs(tab)[..2] == ["405.0", "0.0512"]
  expect savings(tab) == ["Saves 43 kWh a day against P1."]
  expect losses(tab)[0] == "Without P1: P2 at 46 Hz gives 405.0 m³/h"
  tab.type("Expected inflow", "440")
  expect headlines(tab) == ["Run P1", "Still covered"]
  expect losses(tab)[0] == "Without P1: P2 at 50 Hz gives at least 450.0 m³/h, beyond its readings"
  tab.type("Expected inflow", "450.1")
  expect headlines(tab) == ["Run P1", "Not known to be covered"]
}

test "a slowed pick has no saving if no cell is enough at 50 Hz" {
  tab = open_tab("/")
  for pump in ["P1", "P3"] { tab.click("{pump} available") }
  tab.type("At water level", "Overflow, −1.20 m")
  give_drive(tab, "P2")
  expect headlines(tab) == ["Run P2 at 46 Hz", "Not covered"] and savings(tab).is_empty()
}

test "the rival may be the pick's own pump, and a saving is marked if either side is estimated" {
  tab = open_tab("/")
  give_drive(tab, "P1")
  tab.type("Power of reading 5", "")
  tab.type("At water level", "Overflow, −1.20 m")
  tab.type("Expected inflow", "380")
  expect headlines(tab)[0] == "Run P1 at 43 Hz" and costs(tab)[..2] == ["384.5", "0.0429"]
  expect rivals(tab) == ["P1 at 44 Hz is also enough, but its ≈0.0485 kWh/m³ is only an estimate."]
  expect savings(tab) == ["Saves ≈153 kWh a day against P1 at 50 Hz."]

  // Now it's the pick that's estimated.
  tab.type("Power of reading 5", "27.2")
  tab.type("Power of reading 3", "")
  tab.type("Overall efficiency", "90")
  expect headlines(tab)[0] == "Run P1 at 43 Hz" and costs(tab)[1] == "≈0.0338"
  expect savings(tab) == ["Saves ≈200 kWh a day against P1 at 50 Hz."]
}
