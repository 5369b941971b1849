// What the page says about a cell.
import ./figures
import ./rules/advice { Choice }
import ./rules/balance { Overrun }
import ./rules/combination { Combination }
import ./rules/curve { Curve }
import ./rules/duty { Cell, Duty, Speed }
import ./rules/station { Level, Slot, Station }
import ./rules/units { Hertz, full_speed }

pub fn energy(duty: Duty) -> Text { marked(figures.energy(duty.energy), duty.is_estimate()) }

pub fn marked(figure: Str, is_estimate: Bool) -> Text {
  if is_estimate { "≈{figure}" } else { figure }
}

pub fn level_label(level: Level) -> Text { "{level.name}, {figures.height(level.height)} m" }

pub fn pump_at(slot: Slot, hertz: Hertz) -> Text {
  if slot.lowest_hertz is none { slot.name } else { "{slot.name} at {hertz} Hz" }
}

pub fn pumps_at(station: Station, pumps: Combination, hertz: Hertz) -> Text {
  pumps.positions().map(at => pump_at(station.slots[at], hertz)).join(" + ")
}

pub fn setting(station: Station, choice: Choice) -> Text {
  pumps_at(station, choice.pumps, choice.hertz)
}

// Says in a few words what's wrong, and is empty if nothing is.
pub fn remark(station: Station, pumps: Combination, cell: Cell) -> Text {
  match cell {
    :running(duty) => if duty.settles() { "Settles" } else { "" }
    :shut_out(shut) if shut == pumps.positions() => "Can't lift"
    :shut_out(shut) => "{names(station, shut.map(pump => Int(pump)))} shut out"
    :off_curve(_, _) => "Beyond readings"
    :needs_data => "Needs data"
  }
}

fn names(station: Station, positions: [Int]) -> Text {
  positions.map(position => copy station.slots[position].name).join(" and ")
}

pub fn head_story(duty: Duty, lift: Int) -> Text {
  parts = "{figures.meters(lift)} m of lift and {figures.meters(duty.head - lift)} m lost"
  "The outlet pressure is {figures.meters(duty.head)} m: {parts} in the main."
}

// The figures that these give of a slowed pump are those of its moved readings.
pub fn warnings(station: Station, cell: Cell, hertz: Hertz = full_speed) -> List<Text> {
  slots = station.at(hertz).slots.map(slot => Slot { ..slot, name: pump_at(slot, hertz) })
  match cell {
    :running(duty) => duty.speeds(station).filter(speed => speed.is_too_slow).map(settling_warning)
    :shut_out(shut) => shut.map(pump => shut_warning(slots[pump]))
    :off_curve(overruns, _) =>
      overruns.map(it => overrun_warning(slots[it.pump], it, overruns.size == 1))
    :needs_data => ["A pump's readings, own pipes or efficiency are missing or wrong. See Pumps."]
  }
}

fn settling_warning(speed: Speed) -> Text {
  "Sewage may settle in {speed.pipe}, where it moves at {figures.speed(speed.cm_a_second)} m/s."
}

fn shut_warning(slot: Slot) -> Text {
  "{slot.name} lifts {figures.meters(curve_in(slot).first().head)} m at most, "
    + "too little to open its check valve here. It would run and move nothing."
}

// Of several pumps, only one need be past its readings. Its unknown flow moves the shared head,
// which may bring the others within theirs.
fn overrun_warning(slot: Slot, overrun: Overrun, is_only_one: Bool) -> Text {
  curve = curve_in(slot)
  (problem, reading, direction) = match overrun.end {
    :first => ("be pushed back before its first", curve.first(), "lower")
    :last => ("run past its last", curve.last(), "higher")
  }

  (verb, aim) = if is_only_one { ("would", "fill this cell") } else { ("may", "find out") }
  "{slot.name} {verb} {problem} reading, at {figures.flow(reading.flow)} m³/h. "
    + "Test it at a {direction} flow to {aim}."
}

fn curve_in(slot: Slot) -> Curve {
  slot.pump?.curve else panic("a pump that was balanced has a curve")
}
