// What the page says of the results: first of a cell, and then in the advice and the loss test.
// What it says of doubtful entries is in notices.stet.
import ./figures
import ./rules/advice { CellFlow, Choice, Verdict }
import ./rules/balance { Overrun }
import ./rules/combination { Combination }
import ./rules/curve { Curve }
import ./rules/duty { Cell, Duty, Speed }
import ./rules/station { Level, Slot, Station }
import ./rules/units { Hertz, full_speed }

pub fn energy(duty: Duty) -> Text { marked(figures.energy(duty.energy), duty.is_estimate()) }

pub fn marked(figure: Str, is_estimate: Bool) -> Text {
  if is_estimate { "≈{figure}" } else { figure }
}

pub fn level_label(level: Level) -> Text { "{level.name}, {figures.height(level.height)} m" }

pub fn pump_at(slot: Slot, hertz: Hertz) -> Text {
  if slot.lowest_hertz is none { slot.name } else { "{slot.name} at {hertz} Hz" }
}

fn pumps_at(station: Station, pumps: Combination, hertz: Hertz) -> Text {
  pumps.positions().map(at => pump_at(station.slots[at], hertz)).join(" + ")
}

fn setting(station: Station, choice: Choice) -> Text {
  pumps_at(station, choice.pumps, choice.hertz)
}

// Says in a few words what's wrong, and is empty if nothing is.
pub fn remark(station: Station, pumps: Combination, cell: Cell) -> Text {
  match cell {
    :running(duty) => if duty.settles() { "Settles" } else { "" }
    :shut_out(shut) if shut == pumps.positions() => "Can't lift"
    :shut_out(shut) => "{names(station, shut.map(pump => Int(pump)))} shut out"
    :off_curve(_, _) => "Beyond readings"
    :needs_data => "Needs data"
  }
}

fn names(station: Station, positions: [Int]) -> Text {
  positions.map(position => copy station.slots[position].name).join(" and ")
}

pub fn head_story(duty: Duty, lift: Int) -> Text {
  parts = "{figures.meters(lift)} m of lift and {figures.meters(duty.head - lift)} m lost"
  "The outlet pressure is {figures.meters(duty.head)} m: {parts} in the main."
}

// The figures that these give of a slowed pump are those of its moved readings.
pub fn warnings(station: Station, cell: Cell, hertz: Hertz = full_speed) -> List<Text> {
  slots = station.at(hertz).slots.map(slot => Slot { ..slot, name: pump_at(slot, hertz) })
  match cell {
    :running(duty) => duty.speeds(station).filter(speed => speed.is_too_slow).map(settling_warning)
    :shut_out(shut) => shut.map(pump => shut_warning(slots[pump]))
    :off_curve(overruns, _) =>
      overruns.map(it => overrun_warning(slots[it.pump], it, overruns.size == 1))
    :needs_data => ["A pump's readings, own pipes or efficiency are missing or wrong. See Pumps."]
  }
}

fn settling_warning(speed: Speed) -> Text {
  "Sewage may settle in {speed.pipe}, where it moves at {figures.speed(speed.cm_a_second)} m/s."
}

fn shut_warning(slot: Slot) -> Text {
  "{slot.name} lifts {figures.meters(curve_in(slot).first().head)} m at most, "
    + "too little to open its check valve here. It would run and move nothing."
}

// Of several pumps, only one need be past its readings. Its unknown flow moves the shared head,
// which may bring the others within theirs.
fn overrun_warning(slot: Slot, overrun: Overrun, is_only_one: Bool) -> Text {
  curve = curve_in(slot)
  (problem, reading, direction) = match overrun.end {
    :first => ("be pushed back before its first", curve.first(), "lower")
    :last => ("run past its last", curve.last(), "higher")
  }

  (verb, aim) = if is_only_one { ("would", "fill this cell") } else { ("may", "find out") }
  "{slot.name} {verb} {problem} reading, at {figures.flow(reading.flow)} m³/h. "
    + "Test it at a {direction} flow to {aim}."
}

fn curve_in(slot: Slot) -> Curve {
  slot.pump?.curve else panic("a pump that was balanced has a curve")
}

// Returns none if it rounds to nothing.
pub fn saving(station: Station, pick: Choice, other: Choice, inflow: Int) -> Text? {
  kwh = (other.duty.kwh_a_day(inflow) - pick.duty.kwh_a_day(inflow)).to_fixed(0)
  if kwh == "0" { return none }
  figure = marked(kwh, pick.duty.is_estimate() or other.duty.is_estimate())
  "Saves {figure} kWh a day against {setting(station, other)}."
}

// While a combination is unanswered, it might be one that keeps the sewage moving.
pub fn settling_pick(station: Station, clean: Choice?, unanswered_count: Int) -> Text {
  way_out: Text = match clean {
    some(choice) => "{setting(station, choice)} keeps it moving, at {energy(choice.duty)} kWh/m³."
    none if unanswered_count > 0 => "Nothing is known to meet the inflow without that risk."
    none => "Nothing in the table meets the inflow without that risk."
  }

  "Sewage may settle. {way_out}"
}

pub fn rival(station: Station, choice: Choice) -> Text {
  "{setting(station, choice)} is also enough, "
    + "but its {energy(choice.duty)} kWh/m³ is only an estimate."
}

pub fn at_least_story(enough: CellFlow) -> Text {
  "It {gives_at_least(enough)}, and its energy isn't known."
}

pub fn at_least_caution(enough: CellFlow) -> Text {
  if enough.pumps.size() == 1 {
    "Settling isn't checked."
  } else {
    "Settling isn't checked, and a pump may be shut out."
  }
}

fn gives_at_least(enough: CellFlow) -> Text {
  "gives at least {figures.flow(enough.flow)} m³/h, beyond its readings"
}

pub fn most_in_table(station: Station, most: CellFlow) -> Text {
  bound = if most.is_at_least { "at least " } else { "" }
  pumps = pumps_at(station, most.pumps, full_speed)
  "The most in the table is {bound}{figures.flow(most.flow)} m³/h, from {pumps}."
}

pub fn unanswered(count: Int, is_answered_slowed: Bool) -> Text {
  scope = if is_answered_slowed { " at {full_speed} Hz" } else { "" }
  "Left out for lack of data: {count.with_noun("combination", "combinations")}{scope}."
}

// What follows "Without P1: ".
pub fn fallback(station: Station, verdict: Verdict, inflow: Int) -> Text {
  match verdict {
    :met(choice) => {
      warning = if choice.duty.settles() { ", but may settle" } else { "" }
      "{setting(station, choice)} gives {figures.flow(choice.duty.flow)} m³/h{warning}"
    }
    :met_at_least(enough) =>
      "{pumps_at(station, enough.pumps, full_speed)} {gives_at_least(enough)}"
    :short(some(most)) => {
      shortfall = figures.shortfall(inflow - most.flow)
      "{pumps_at(station, most.pumps, full_speed)} is {shortfall} m³/h short"
    }
    :short(none) => "nothing is pumped"
    :unknown(_) => "the readings can't tell"
  }
}
