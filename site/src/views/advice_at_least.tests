// The advice and the loss test where some cells are beyond their readings.
import random
import test_tabs { BrowserTab, css, open_tab }
import ../page_helpers {
  best_flows, cell_at, cell_text, costs, give_drive, headlines, keep_first_readings, losses,
  open_with, recommendation,
}
import ../sheet/example { example }

with test_tabs

const for_one_pump = "Settling isn't checked."
const for_several = "Settling isn't checked, and a pump may be shut out."

fn known_to_be_enough(pumps: Str, flow: Str, caution: Str) -> List<Text> {
  [
    "Known to be enough",
    "{pumps} is enough.",
    "It gives at least {flow} m³/h, beyond its readings, and its energy isn't known.",
    caution,
  ]
}

// Both pumps run past their last readings, alone and together.
fn with_short_main() -> BrowserTab {
  tab = open_tab("/")
  tab.click("P3 available")
  tab.click("Pipes")
  tab.click("Remove pipe 3")
  tab.type("Length of pipe 2", "200")
  tab
}

// A cell's flow or at-least flow, as it's shown and as the advice would quote it.
fn quoted_flow(cell: Str) -> (F64, Text)? {
  least = cell.strip_prefix("Beyond readings At least ")
  (figure, _) = (least else cell).cut(' ')
  (try figure.to_float(), "{if least is none { "" } else { "at least " }}{figure} m³/h")
}

test "the station isn't written off while a combination is beyond its readings" {
  tab = open_tab("/")
  tab.type("Expected inflow", "800")
  tab.type("At water level", "Overflow, −1.20 m")
  expect headlines(tab) == ["Nothing is known to be enough", "Not covered"]
  expect tab.is_visible("The most in the table is 592.5 m³/h, from P1 + P2 + P3.")
  expect losses(tab) == [
    "Without P1: the readings can't tell",
    "Without P2: P1 + P3 is 265.6 m³/h short",
    "Without P3: the readings can't tell",
  ]
}

test "a standby pump that's beyond its readings is counted on for its at-least flow, and no more" {
  tab = open_tab("/")
  tab.click("P3 available")
  tab.type("At water level", "Overflow, −1.20 m")
  for inflow in ["400", "450"] {
    tab.type("Expected inflow", inflow)
    expect headlines(tab) == ["Run P1", "Still covered"] and costs(tab)[0] == "471.5"
    expect losses(tab) == [
      "Without P1: P2 gives at least 450.0 m³/h, beyond its readings",
      "Without P2: P1 gives 471.5 m³/h",
    ]
    expect tab.is_visible("Left out for lack of data: 1 combination.")
  }

  tab.type("Expected inflow", "450.1")
  expect headlines(tab) == ["Run P1", "Not known to be covered"]
  expect tab.texts(css(".loss-test .doubt")) == ["Not known to be covered"]
  expect losses(tab) == ["Without P1: the readings can't tell", "Without P2: P1 gives 471.5 m³/h"]
  expect tab.is_visible("Left out for lack of data: 1 combination.")
  tab.click("P2 available")
  expect losses(tab) == ["Without P1: nothing is pumped"]
}

test "where no setting qualifies, an at-least flow may be enough, but it has no costs or mark" {
  tab = open_tab("/")
  for pump in ["P1", "P3"] { tab.click("{pump} available") }
  tab.type("At water level", "Overflow, −1.20 m")
  expect tab.texts(css(".recommendation p")) == [
    "P2 is enough.",
    "It gives at least 450.0 m³/h, beyond its readings, and its energy isn't known.",
    "Settling isn't checked.",
    "Left out for lack of data: 1 combination.",
  ]
  expect costs(tab).is_empty() and best_flows(tab) == ["406.7", "419.7", "435.6"]
  expect tab.count(css(".pick")) == 3
  expect headlines(tab)[1] == "Not covered" and losses(tab) == ["Without P2: nothing is pumped"]
  tab.type("Expected inflow", "460")
  expect headlines(tab) == ["Nothing is known to be enough", "Not covered"]
  tab.type("Expected inflow", "440")
  give_drive(tab, "P2")
  expect headlines(tab)[0] == "P2 at 50 Hz is enough."
}

test "a pick or a fallback that qualifies comes before an at-least flow" {
  tab = open_tab("/")
  keep_first_readings(tab, "P1", 4)
  tab.type("At water level", "High, −2.40 m")
  tab.type("Expected inflow", "440")
  expect headlines(tab) == ["Run P1 + P3", "Still covered"] and costs(tab)[0] == "512.0"
  expect losses(tab)[2] == "Without P3: P1 + P2 gives 568.5 m³/h"
}

// P1 is held at 300 m³/h, and P3 gives 174.96 against the 14.68 m that their flow needs.
test "the table, the advice and the loss test give the same at-least flow for two pumps" {
  tab = open_tab("/")
  keep_first_readings(tab, "P1", 3)
  tab.type("At water level", "High, −2.40 m")
  tab.type("Expected inflow", "440")
  expect tab.texts(cell_at(5, 3)) == ["Beyond readings At least 474.9 m³/h"]
  expect losses(tab)[1] == "Without P2: P1 + P3 gives at least 474.9 m³/h, beyond its readings"
  tab.click("P2 available")
  expect headlines(tab)[0] == "P1 + P3 is enough."
  expect tab.is_visible(
    "It gives at least 474.9 m³/h, beyond its readings, and its energy isn't known."
  )
}

test "a second pump isn't run while one is known to be enough" {
  tab = open_tab("/")
  tab.click("P2 available")
  keep_first_readings(tab, "P1", 3)
  tab.click("Levels")
  tab.type("Discharge level", "9.5")
  for inflow in ["250", "300"] {
    tab.type("Expected inflow", inflow)
    expect recommendation(tab) == known_to_be_enough("P1", "300.0", for_one_pump)
  }

  tab.type("Expected inflow", "300.1")
  expect recommendation(tab) == known_to_be_enough("P1 + P3", "332.7", for_several)
}

test "the fewest pumps that are known to be enough are named, and then the earlier row" {
  tab = open_tab("/")
  for pump in ["P1", "P2"] { keep_first_readings(tab, pump, 2) }
  expect recommendation(tab) == known_to_be_enough("P1 + P2 + P3", "445.9", for_several)
  tab.type("At water level", "Overflow, −1.20 m")
  expect tab.texts(cell_at(6, 4)) == ["Beyond readings At least 414.7 m³/h"]
  expect recommendation(tab) == known_to_be_enough("P1 + P3", "414.7", for_several)
  tab.type("At water level", "Stop, −4.20 m")
  tab.type("Expected inflow", "140")
  expect recommendation(tab)[..2] == ["Most economical", "Run P3"]
  expect losses(tab)[2] == "Without P3: P1 gives at least 150.0 m³/h, beyond its readings"
}

test "of two single pumps that are known to be enough, the greater is named" {
  tab = with_short_main()
  expect recommendation(tab) == known_to_be_enough("P1", "550.0", for_one_pump)
  expect headlines(tab)[1] == "Still covered"
}

test "the most in the table may be an at-least flow" {
  tab = open_tab("/")
  tab.click("P2 available")
  keep_first_readings(tab, "P1", 3)
  tab.type("Expected inflow", "450")
  expect recommendation(tab)[1..] == [
    "Nothing is known to be enough",
    "The most in the table is at least 445.9 m³/h, from P1 + P3.",
  ]
  give_drive(tab, "P1")
  expect recommendation(tab)[2]
    == "The most in the table is at least 445.9 m³/h, from P1 at 50 Hz + P3."
}

test "the most in the table is given where no cell has figures, and not where a known flow wins" {
  tab = with_short_main()
  tab.type("Expected inflow", "1000")
  expect recommendation(tab)[1..] == [
    "Nothing is known to be enough",
    "The most in the table is at least 938.5 m³/h, from P1 + P2.",
  ]
  other = open_tab("/", browser: "other")
  other.type("At water level", "Overflow, −1.20 m")
  other.type("Expected inflow", "600")
  expect recommendation(other)[2] == "The most in the table is 592.5 m³/h, from P1 + P2 + P3."
}

test "a clean way isn't ruled out while a cell is beyond its readings" {
  tab = open_tab("/")
  tab.click("P1 available")
  tab.click("Edit P3")
  for _ in 0..2 { tab.click("Remove reading 1") }
  tab.click("Pipes")
  tab.type("Settles below", "0.75")
  tab.type("Expected inflow", "300")
  tab.type("At water level", "Overflow, −1.20 m")
  expect headlines(tab)[0] == "Run P3" and costs(tab)[0] == "323.2"
  expect tab.is_visible("Sewage may settle. Nothing is known to meet the inflow without that risk.")
}

test "whatever readings are missing, what's said of the table is borne out by its cells" {
  set_time_limit(2m)
  var rng = random.new(each(0..12)), sheet = example()
  for edit pump in sheet.pumps {
    match rng.below(6) {
      0 => pump.efficiency = ""
      1 => pump.readings.remove_range(0, 2)
      2 | 3 => pump.readings.truncate(2 + rng.below(2))
      else => {}
    }
  }

  // Everything settles.
  sheet.min_speed = "5"
  tab = open_with(sheet)
  names = tab.texts(css(".duties .tags"))
  for level in [1, 4] {
    tab.click(cell_at(1, level))
    cells = List.filled_by(7, i => cell_text(tab, i + 1, level))
    flows = cells.map(cell => quoted_flow(cell))
    greatest = flows.filter_map(flow => flow?.0).max()
    var true_sentences = List<Text>()
    for i, flow in flows {
      if flow is some((number, quoted)) and number == greatest {
        true_sentences.push("The most in the table is {quoted}, from {names[i]}.")
      }
    }

    tab.type("Expected inflow", "900")
    said = recommendation(tab)[2..]
    expect said.size == min(true_sentences.size, 1) and said.all(it => true_sentences.has(it))

    tab.type("Expected inflow", "1")
    if not headlines(tab)[0].starts_with("Run ") { continue }
    is_open = cells.any(cell => cell.starts_with("Beyond readings") or cell == "Needs data")
    nothing = if is_open { "Nothing is known to meet" } else { "Nothing in the table meets" }
    expect recommendation(tab)[2] == "Sewage may settle. {nothing} the inflow without that risk."
  }
}
