import random
import test_tabs { BrowserTab, css, open_tab, role }
import ../page_helpers {
  best_flows, cell_at, cell_text, costs, give_drive, headlines, keep_first_readings, losses,
  open_with, problems_on,
}
import ../sheet/example { example }

with test_tabs

fn advice(tab: BrowserTab) -> List<Text> { tab.texts(css(".recommendation :is(h2, p):not(.note)")) }
fn rivals(tab: BrowserTab) -> List<Text> { tab.texts(css(".advice .rival")) }
fn savings(tab: BrowserTab) -> List<Text> { tab.texts(css(".saving")) }

test "an inflow gets a pick, its costs and a test of each loss" {
  tab = open_tab("/")
  expect headlines(tab) == ["Run P1", "Still covered"]
  expect tab.texts(css(".loss-test .holds")) == ["Still covered"]
  expect costs(tab) == ["427.4", "0.0600", "22.5", "576"]
  expect losses(tab) == [
    "Without P1: P2 gives 406.7 m³/h",
    "Without P2: P1 gives 427.4 m³/h",
    "Without P3: P1 gives 427.4 m³/h",
  ]
}

test "each level has its own pick" {
  tab = open_tab("/")
  tab.type("Expected inflow", "480")
  expect best_flows(tab) == ["534.9", "492.7", "512.0", "534.4"]
  expect headlines(tab) == ["Run P1 + P2", "Not covered"]
  expect tab.texts(css(".loss-test .fails"))
    == ["Not covered", "P2 + P3 is 15.0 m³/h short", "P1 + P3 is 3.2 m³/h short"]
  expect losses(tab) == [
    "Without P1: P2 + P3 is 15.0 m³/h short",
    "Without P2: P1 + P3 is 3.2 m³/h short",
    "Without P3: P1 + P2 gives 534.9 m³/h",
  ]
  tab.type("At water level", "Start, −3.40 m")
  expect headlines(tab) == ["Run P1 + P3", "Still covered"]
}

test "the flow that a cell shows is enough for that inflow, and no more" {
  tab = open_tab("/")
  tab.type("Expected inflow", "427,4")
  expect headlines(tab)[0] == "Run P1"
  tab.type("Expected inflow", "427,5")
  expect headlines(tab)[0] == "Run P1 + P3"
}

test "a pick that settles says so, and names one that doesn't" {
  tab = open_tab("/")
  tab.type("Expected inflow", "200")
  expect headlines(tab)[0] == "Run P3"
  expect tab.is_visible("Sewage may settle. P1 keeps it moving, at 0.0600 kWh/m³.")
  expect losses(tab)[0] == "Without P1: P3 gives 278.6 m³/h, but may settle"
  tab.type("At water level", "High, −2.40 m")
  expect tab.is_visible("Sewage may settle. P1 keeps it moving, at 0.0573 kWh/m³.")
  tab.click("Pipes")
  tab.type("Settles below", "2")
  expect tab.is_visible(
    "Sewage may settle. Nothing in the table meets the inflow without that risk."
  )
}

test "nothing is recommended for an inflow that's too great" {
  tab = open_tab("/")
  tab.type("Expected inflow", "800")
  expect headlines(tab) == ["Nothing is enough", "Not covered"] and best_flows(tab).is_empty()
  expect tab.is_visible("The most in the table is 534.9 m³/h, from P1 + P2.")
}

test "the station isn't written off while a combination is beyond its readings" {
  tab = open_tab("/")
  tab.type("Expected inflow", "800")
  tab.type("At water level", "Overflow, −1.20 m")
  expect headlines(tab) == ["Nothing is known to be enough", "Not covered"]
  expect tab.is_visible("The most in the table is 592.5 m³/h, from P1 + P2 + P3.")
  expect losses(tab) == [
    "Without P1: the readings can't tell",
    "Without P2: P1 + P3 is 265.6 m³/h short",
    "Without P3: the readings can't tell",
  ]
}

test "a loss is told by its own pump's name when an earlier pump is off" {
  tab = open_tab("/")
  tab.click("P1 available")
  expect losses(tab) == ["Without P2: P3 is 121.4 m³/h short", "Without P3: P2 gives 406.7 m³/h"]
}

test "a standby pump that's beyond its readings is counted on for its least flow, and no more" {
  tab = open_tab("/")
  tab.click("P3 available")
  tab.type("At water level", "Overflow, −1.20 m")
  for inflow in ["400", "450"] {
    tab.type("Expected inflow", inflow)
    expect headlines(tab) == ["Run P1", "Still covered"] and costs(tab)[0] == "471.5"
    expect losses(tab) == [
      "Without P1: P2 gives at least 450.0 m³/h, beyond its readings",
      "Without P2: P1 gives 471.5 m³/h",
    ]
    expect tab.is_visible("Left out for lack of data: 1 combination.")
  }

  tab.type("Expected inflow", "450.1")
  expect headlines(tab) == ["Run P1", "Not known to be covered"]
  expect tab.texts(css(".loss-test .doubt")) == ["Not known to be covered"]
  expect losses(tab) == ["Without P1: the readings can't tell", "Without P2: P1 gives 471.5 m³/h"]
  expect tab.is_visible("Left out for lack of data: 1 combination.")
  tab.click("P2 available")
  expect losses(tab) == ["Without P1: nothing is pumped"]
}

test "where no setting qualifies, a least flow may be enough, but it has no costs or mark" {
  tab = open_tab("/")
  for pump in ["P1", "P3"] { tab.click("{pump} available") }
  tab.type("At water level", "Overflow, −1.20 m")
  expect tab.texts(css(".recommendation p")) == [
    "P2 is enough.",
    "It gives at least 450.0 m³/h, beyond its readings, and its energy isn't known.",
    "Settling isn't checked.",
    "Left out for lack of data: 1 combination.",
  ]
  expect costs(tab).is_empty() and best_flows(tab) == ["406.7", "419.7", "435.6"]
  expect tab.count(css(".pick")) == 3
  expect headlines(tab)[1] == "Not covered" and losses(tab) == ["Without P2: nothing is pumped"]
  tab.type("Expected inflow", "460")
  expect headlines(tab) == ["Nothing is known to be enough", "Not covered"]
  tab.type("Expected inflow", "440")
  give_drive(tab, "P2")
  expect headlines(tab)[0] == "P2 at 50 Hz is enough."
}

test "a pick or a fallback that qualifies comes before a least flow" {
  tab = open_tab("/")
  keep_first_readings(tab, "P1", 4)
  tab.type("At water level", "High, −2.40 m")
  tab.type("Expected inflow", "440")
  expect headlines(tab) == ["Run P1 + P3", "Still covered"] and costs(tab)[0] == "512.0"
  expect losses(tab)[2] == "Without P3: P1 + P2 gives 568.5 m³/h"
}

// P1 is held at 300 m³/h, and P3 gives 174.96 against the 14.68 m that their flow needs.
test "the table, the advice and the loss test give the same least flow for two pumps" {
  tab = open_tab("/")
  keep_first_readings(tab, "P1", 3)
  tab.type("At water level", "High, −2.40 m")
  tab.type("Expected inflow", "440")
  expect tab.texts(cell_at(5, 3)) == ["Beyond readings At least 474.9 m³/h"]
  expect losses(tab)[1] == "Without P2: P1 + P3 gives at least 474.9 m³/h, beyond its readings"
  tab.click("P2 available")
  expect headlines(tab)[0] == "P1 + P3 is enough."
  expect tab.is_visible(
    "It gives at least 474.9 m³/h, beyond its readings, and its energy isn't known."
  )
}

fn known_to_be_enough(pumps: Str, flow: Str, caution: Str) -> List<Text> {
  [
    "Known to be enough",
    "{pumps} is enough.",
    "It gives at least {flow} m³/h, beyond its readings, and its energy isn't known.",
    caution,
  ]
}

const for_one_pump = "Settling isn't checked."
const for_several = "Settling isn't checked, and a pump may be shut out."

test "a second pump isn't run while one is known to be enough" {
  tab = open_tab("/")
  tab.click("P2 available")
  keep_first_readings(tab, "P1", 3)
  tab.click("Levels")
  tab.type("Discharge level", "9.5")
  for inflow in ["250", "300"] {
    tab.type("Expected inflow", inflow)
    expect advice(tab) == known_to_be_enough("P1", "300.0", for_one_pump)
  }

  tab.type("Expected inflow", "300.1")
  expect advice(tab) == known_to_be_enough("P1 + P3", "332.7", for_several)
}

test "the fewest pumps that are known to be enough are named, and then the earlier row" {
  tab = open_tab("/")
  for pump in ["P1", "P2"] { keep_first_readings(tab, pump, 2) }
  expect advice(tab) == known_to_be_enough("P1 + P2 + P3", "445.9", for_several)
  tab.type("At water level", "Overflow, −1.20 m")
  expect tab.texts(cell_at(6, 4)) == ["Beyond readings At least 414.7 m³/h"]
  expect advice(tab) == known_to_be_enough("P1 + P3", "414.7", for_several)
  tab.type("At water level", "Stop, −4.20 m")
  tab.type("Expected inflow", "140")
  expect advice(tab)[..2] == ["Most economical", "Run P3"]
  expect losses(tab)[2] == "Without P3: P1 gives at least 150.0 m³/h, beyond its readings"
}

// Both pumps run past their last readings, alone and together.
fn with_short_main() -> BrowserTab {
  tab = open_tab("/")
  tab.click("P3 available")
  tab.click("Pipes")
  tab.click("Remove pipe 3")
  tab.type("Length of pipe 2", "200")
  tab
}

test "of two single pumps that are known to be enough, the greater is named" {
  tab = with_short_main()
  expect advice(tab) == known_to_be_enough("P1", "550.0", for_one_pump)
  expect headlines(tab)[1] == "Still covered"
}

test "the most in the table may be a least flow" {
  tab = open_tab("/")
  tab.click("P2 available")
  keep_first_readings(tab, "P1", 3)
  tab.type("Expected inflow", "450")
  expect advice(tab)[1..] == [
    "Nothing is known to be enough",
    "The most in the table is at least 445.9 m³/h, from P1 + P3.",
  ]
  give_drive(tab, "P1")
  expect advice(tab)[2] == "The most in the table is at least 445.9 m³/h, from P1 at 50 Hz + P3."
}

test "the most in the table is given where no cell has figures, and not where a known flow wins" {
  tab = with_short_main()
  tab.type("Expected inflow", "1000")
  expect advice(tab)[1..] == [
    "Nothing is known to be enough",
    "The most in the table is at least 938.5 m³/h, from P1 + P2.",
  ]
  other = open_tab("/", browser: "other")
  other.type("At water level", "Overflow, −1.20 m")
  other.type("Expected inflow", "600")
  expect advice(other)[2] == "The most in the table is 592.5 m³/h, from P1 + P2 + P3."
}

test "a clean way isn't ruled out while a cell is beyond its readings" {
  tab = open_tab("/")
  tab.click("P1 available")
  tab.click("Edit P3")
  for _ in 0..2 { tab.click("Remove reading 1") }
  tab.click("Pipes")
  tab.type("Settles below", "0.75")
  tab.type("Expected inflow", "300")
  tab.type("At water level", "Overflow, −1.20 m")
  expect headlines(tab)[0] == "Run P3" and costs(tab)[0] == "323.2"
  expect tab.is_visible("Sewage may settle. Nothing is known to meet the inflow without that risk.")
}

test "a clean way is ruled out where every cell at that level is known" {
  tab = open_tab("/")
  tab.click("Pipes")
  tab.type("Settles below", "1.5")
  expect advice(tab)[2]
    == "Sewage may settle. Nothing in the table meets the inflow without that risk."
}

// A cell's flow or least flow, as it's shown and as the advice would quote it.
fn quoted_flow(cell: Str) -> (F64, Text)? {
  least = cell.strip_prefix("Beyond readings At least ")
  (figure, _) = (least else cell).cut(' ')
  (try figure.to_float(), "{if least is none { "" } else { "at least " }}{figure} m³/h")
}

test "whatever readings are missing, what's said of the table is borne out by its cells" {
  set_time_limit(2m)
  var rng = random.new(each(0..12)), sheet = example()
  for edit pump in sheet.pumps {
    match rng.below(6) {
      0 => pump.efficiency = ""
      1 => pump.readings.remove_range(0, 2)
      2 | 3 => pump.readings.truncate(2 + rng.below(2))
      else => {}
    }
  }

  // Everything settles.
  sheet.min_speed = "5"
  tab = open_with(sheet)
  names = tab.texts(css(".duties .tags"))
  for level in [1, 4] {
    tab.click(cell_at(1, level))
    cells = List.filled_by(7, i => cell_text(tab, i + 1, level))
    flows = cells.map(cell => quoted_flow(cell))
    greatest = flows.filter_map(flow => flow?.0).max()
    var true_sentences = List<Text>()
    for i, flow in flows {
      if flow is some((number, quoted)) and number == greatest {
        true_sentences.push("The most in the table is {quoted}, from {names[i]}.")
      }
    }

    tab.type("Expected inflow", "900")
    said = advice(tab)[2..]
    expect said.size == min(true_sentences.size, 1) and said.all(it => true_sentences.has(it))

    tab.type("Expected inflow", "1")
    if not headlines(tab)[0].starts_with("Run ") { continue }
    is_open = cells.any(cell => cell.starts_with("Beyond readings") or cell == "Needs data")
    nothing = if is_open { "Nothing is known to meet" } else { "Nothing in the table meets" }
    expect advice(tab)[2] == "Sewage may settle. {nothing} the inflow without that risk."
  }
}

test "there's no advice without a valid inflow" {
  tab = open_tab("/")
  tab.type("Expected inflow", "")
  expect headlines(tab).is_empty() and best_flows(tab).is_empty() and problems_on(tab).is_empty()
  tab.type("Expected inflow", "-5")
  expect headlines(tab).is_empty() and problems_on(tab).size == 1
}

test "a measured pick names the estimate that it beat, and an estimated pick doesn't" {
  tab = open_tab("/")
  expect rivals(tab).is_empty()
  tab.type("Power of reading 4", "")
  expect headlines(tab)[0] == "Run P2" and costs(tab)[1] == "0.0640"
  expect rivals(tab) == ["P1 is also enough, but its ≈0.0654 kWh/m³ is only an estimate."]
  tab.type("At water level", "Overflow, −1.20 m")
  expect headlines(tab)[0] == "Run P1" and costs(tab)[1] == "≈0.0597"
  expect rivals(tab).is_empty()
}

test "an estimate that falls short is no rival" {
  tab = open_tab("/")
  tab.click("Edit P3")
  for row in 1..=5 { tab.type("Power of reading {row}", "") }
  expect headlines(tab)[0] == "Run P1" and costs(tab)[1] == "0.0600"
  expect rivals(tab) == ["P1 + P3 is also enough, but its ≈0.0674 kWh/m³ is only an estimate."]
  tab.type("Expected inflow", "480")
  expect headlines(tab)[0] == "Run P1 + P2" and rivals(tab).is_empty()
}

test "a pick that settles names its rival too" {
  tab = open_tab("/")
  tab.type("Power of reading 4", "")
  tab.type("Expected inflow", "200")
  expect tab.texts(css(".recommendation .caution")) == [
    "Sewage may settle. P2 keeps it moving, at 0.0640 kWh/m³.",
    "P1 is also enough, but its ≈0.0654 kWh/m³ is only an estimate.",
  ]
}

test "a mistyped level doesn't turn Not covered into Still covered" {
  tab = open_tab("/")
  tab.type("Expected inflow", "480")
  tab.click("Levels")
  tab.type("Level of level 1", each("-4.2 m", ""))
  expect headlines(tab).is_empty() and losses(tab).is_empty()
  expect tab.texts(css(".advice .wanted-heights li")) == ["Give a valid height for Stop."]
  expect tab.texts(css(".duties th"))
    == ["Pumps", "Start −3.40 m", "High −2.40 m", "Overflow −1.20 m"]
  expect best_flows(tab) == ["492.7", "512.0", "534.4"]
  expect tab.texts(css(".detail h2")) == ["P1 + P3 at Start"]

  tab.type("Level of level 1", "-4.2")
  expect tab.value("At water level") == "Stop"
  expect headlines(tab) == ["Run P1 + P2", "Not covered"]
  expect costs(tab)[0] == "534.9"
  expect losses(tab)[1] == "Without P2: P1 + P3 is 3.2 m³/h short"
}

test "a new level holds the advice back from when it's begun until it has a height" {
  tab = open_tab("/")
  tab.type("At water level", "High, −2.40 m")
  tab.click("Levels")
  tab.click("Add level")
  before = tab.texts(css(".recommendation, .loss-test"))
  expect headlines(tab) == ["Run P1", "Still covered"] and costs(tab)[0] == "455.2"
  tab.type("Name of level 5", "Alarm")
  expect headlines(tab).is_empty()
  expect tab.texts(css(".advice .wanted-heights li")) == ["Give a valid height for Alarm."]
  tab.type("Level of level 5", "-1.80")
  expect tab.value("At water level") == "High"
  expect tab.texts(css(".recommendation, .loss-test")) == before
}

// The example's levels, with the pick's flow and the loss test at an inflow of 480.
table Mark | title: Str | height: Str | flow: Str | coverage: Str {
  stop     | "Stop"     | "-4.2"      | "534.9"   | "Not covered"
  start    | "Start"    | "-3,40"     | "492.7"   | "Still covered"
  high     | "High"     | "−2.4"      | "512.0"   | "Still covered"
  overflow | "Overflow" | " -1.2"     | "534.4"   | "Still covered"
}

const bad_heights = ["", " ", "-", "-3 m", "-501", "-1.2345"]

data Typing { mark: Mark, is_named: Bool = true, bad_height: Text? = none }

fn Typing.request(self) -> Text? {
  if (try @bad_height).is_blank() and not @is_named { return none }
  name: Text = if @is_named { @mark.title } else { "Level {Int(@mark) + 1}" }
  "Give a valid height for {name}."
}

fn expect_advice(tab: BrowserTab, levels: [Typing], chosen: Mark?) {
  requests = levels.filter_map(level => level.request())
  valid = levels.filter(level => level.bad_height is none).map(level => level.mark)
  if requests.is_empty() and not valid.is_empty() {
    mark = valid.first_where(it => it == chosen) else valid[0]
    expect costs(tab)[0] == mark.flow and headlines(tab)[1] == mark.coverage
  } else {
    expect tab.count(css(".recommendation, .loss-test")) == 0
  }

  expect tab.texts(css(".wanted-heights li")) == requests
}

test "through any typing, there's advice just when no level is unfinished, at the right level" {
  set_time_limit(3m)
  seed = each(0..10)
  var rng = random.new(seed), levels = Mark.all.map(mark => Typing { mark })
  chosen = Mark.all.get(seed % 5)
  tab = open_tab("/")
  tab.type("Expected inflow", "480")
  tab.click("Levels")
  if chosen is some(mark) { tab.click(cell_at(1, Int(mark) + 1)) }

  // Each level is spoiled, and then each is put right.
  for is_spoiling in [true, false] {
    var order: List<Int> = [0, 1, 2, 3]
    rng.shuffle(edit order)
    for at in order {
      edit level = levels[at]
      level.is_named = rng.below(2) == 0
      level.bad_height = if is_spoiling { bad_heights[rng.below(bad_heights.size)] } else { none }
      tab.type("Name of level {at + 1}", if level.is_named { level.mark.title } else { "" })
      tab.type("Level of level {at + 1}", level.bad_height else level.mark.height)
      expect_advice(tab, levels, chosen)
    }
  }
}

test "a drive slows the pick, and the saving is given" {
  tab = open_tab("/")
  expect savings(tab).is_empty()
  give_drive(tab, "P1")
  expect headlines(tab) == ["Run P1 at 49 Hz", "Still covered"]
  expect costs(tab) == ["413.7", "0.0581", "23.2", "558"]
  expect savings(tab) == ["Saves 18 kWh a day against P1 at 50 Hz."]
  tab.type("Expected inflow", "420")
  expect headlines(tab)[0] == "Run P1 at 50 Hz" and savings(tab).is_empty()
}

test "a pump isn't slowed to where sewage settles, though a pick at 50 Hz may settle" {
  tab = open_tab("/")
  give_drive(tab, "P1")
  tab.type("Expected inflow", "280")
  expect headlines(tab)[0] == "Run P1 at 43 Hz" and costs(tab)[0] == "327.4"
  expect savings(tab) == ["Saves 78 kWh a day against P1 at 50 Hz."]
  tab.type("Expected inflow", "250")
  expect headlines(tab)[0] == "Run P3" and costs(tab)[1] == "0.0457" and savings(tab).is_empty()
  expect tab.is_visible("Sewage may settle. P1 at 43 Hz keeps it moving, at 0.0484 kWh/m³.")
}

test "the pick is the cheapest frequency, not the slowest, and never below the lowest" {
  tab = open_tab("/")
  give_drive(tab, "P1")
  tab.click("Pipes")
  tab.type("Settles below", "0")
  tab.type("Expected inflow", "100")
  expect headlines(tab)[0] == "Run P1 at 35 Hz" and costs(tab)[..2] == ["192.9", "0.0411"]
  tab.click(role(:tab, "Pumps"))
  give_drive(tab, "P1", lowest: "40")
  expect headlines(tab)[0] == "Run P1 at 40 Hz" and costs(tab)[..2] == ["281.0", "0.0445"]
}

test "a saving that rounds to nothing is left out" {
  tab = open_tab("/")
  give_drive(tab, "P1", lowest: "40")
  tab.click("Pipes")
  tab.type("Settles below", "0")
  tab.type("Expected inflow", "10")
  expect headlines(tab)[0] == "Run P1 at 40 Hz" and savings(tab).is_empty()

  // At 20 m³/h it's under 1 kWh, but rounds up.
  tab.type("Expected inflow", each("20", "30"))
  expect savings(tab) == ["Saves 1 kWh a day against P3."]
}

test "a slowed pump runs with one that has no drive, and so does a fallback" {
  tab = open_tab("/")
  give_drive(tab, "P1")
  tab.type("Expected inflow", "440")
  expect headlines(tab)[0] == "Run P1 at 46 Hz + P3" and costs(tab)[..2] == ["442.2", "0.0667"]
  expect losses(tab) == [
    "Without P1: P2 + P3 gives 465.0 m³/h",
    "Without P2: P1 at 46 Hz + P3 gives 442.2 m³/h",
    "Without P3: P1 at 43 Hz + P2 gives 467.7 m³/h",
  ]
}

test "two drives run at one frequency, which is below neither's lowest" {
  tab = open_tab("/")
  for pump in ["P1", "P2"] { give_drive(tab, pump) }
  tab.type("Expected inflow", "480")
  expect headlines(tab)[0] == "Run P1 at 47 Hz + P2 at 47 Hz"
  expect costs(tab)[..2] == ["483.2", "0.0790"]
  tab.type("Expected inflow", "600")
  expect headlines(tab) == ["Nothing is enough", "Not covered"]
  expect tab.is_visible("The most in the table is 534.9 m³/h, from P1 at 50 Hz + P2 at 50 Hz.")
  expect losses(tab)[0] == "Without P1: P2 at 50 Hz + P3 is 135.0 m³/h short"
  tab.type("Expected inflow", "480")
  give_drive(tab, "P2", lowest: "49")
  expect headlines(tab)[0] == "Run P1 at 49 Hz + P2 at 49 Hz"
  expect costs(tab)[..2] == ["517.9", "0.0841"]
}

test "a pump that's beyond its readings at 50 Hz is counted on where it's within them" {
  tab = open_tab("/")
  tab.click("P3 available")
  tab.type("At water level", "Overflow, −1.20 m")
  give_drive(tab, "P2")
  expect headlines(tab) == ["Run P2 at 46 Hz", "Still covered"]
  expect costs(tab)[..2] == ["405.0", "0.0512"]
  expect savings(tab) == ["Saves 43 kWh a day against P1."]
  expect losses(tab)[0] == "Without P1: P2 at 46 Hz gives 405.0 m³/h"
  tab.type("Expected inflow", "440")
  expect headlines(tab) == ["Run P1", "Still covered"]
  expect losses(tab)[0] == "Without P1: P2 at 50 Hz gives at least 450.0 m³/h, beyond its readings"
  tab.type("Expected inflow", "450.1")
  expect headlines(tab) == ["Run P1", "Not known to be covered"]
}

test "a slowed pick has no saving if no cell is enough at 50 Hz" {
  tab = open_tab("/")
  for pump in ["P1", "P3"] { tab.click("{pump} available") }
  tab.type("At water level", "Overflow, −1.20 m")
  give_drive(tab, "P2")
  expect headlines(tab) == ["Run P2 at 46 Hz", "Not covered"] and savings(tab).is_empty()
}

test "the rival may be the pick's own pump, and a saving is marked if either side is estimated" {
  tab = open_tab("/")
  give_drive(tab, "P1")
  tab.type("Power of reading 5", "")
  tab.type("At water level", "Overflow, −1.20 m")
  tab.type("Expected inflow", "380")
  expect headlines(tab)[0] == "Run P1 at 43 Hz" and costs(tab)[..2] == ["384.5", "0.0429"]
  expect rivals(tab) == ["P1 at 44 Hz is also enough, but its ≈0.0485 kWh/m³ is only an estimate."]
  expect savings(tab) == ["Saves ≈153 kWh a day against P1 at 50 Hz."]

  // Now it's the pick that's estimated.
  tab.type("Power of reading 5", "27.2")
  tab.type("Power of reading 3", "")
  tab.type("Overall efficiency", "90")
  expect headlines(tab)[0] == "Run P1 at 43 Hz" and costs(tab)[1] == "≈0.0338"
  expect savings(tab) == ["Saves ≈200 kWh a day against P1 at 50 Hz."]
}
