// Turns what was typed into a station. An unfinished reading or pipe stops the figures that depend
// on it, since leaving it out could flatter them. An unfinished level loses its own column, and
// holds back the advice.
import unicode
import ../rules/curve { Curve, Reading, all_fall }
import ../rules/pipe { Pipe, Pipeline }
import ../rules/pump { Pump }
import ../rules/station { Level, Slot, Station }
import ../rules/units { SlowHertz, Watts }
import ./meaning
import ./quantity { Amount, Quantity }
import ./sheet { Sheet, TypedLevel, TypedPipe, TypedPump, TypedReading }

// What has to be filled in before there can be a table.
pub type Missing = main | min_speed | discharge | levels

pub type Interpreted = ready(Station) | lacking(Missing)

pub fn interpret(sheet: Sheet) -> Interpreted {
  // No pump is dropped or changes its availability, whatever is wrong with its numbers.
  claim if result is :ready(station) {
    station.slots.size == sheet.pumps.size
      and every i, pump in sheet.pumps { station.slots[i].is_available == pump.is_available }
  }

  // Each pump has its own typed readings and pipes, and lacks data only if those are at fault.
  claim if result is :ready(station) {
    every i, typed in sheet.pumps {
      i < station.slots.size and is_slot_for(station.slots[i], typed)
    }
  }

  // A pump has a drive just if its lowest frequency is valid, and then it's the one that was typed.
  claim if result is :ready(station) {
    every i, typed in sheet.pumps {
      i < station.slots.size and meaning.is_typed_drive(station.slots[i].lowest_hertz, typed)
    }
  }

  claim if result is :ready(station) {
    meaning.are_typed_pipes(station.main.pipes, sheet.main)
      and meaning.are_typed_levels(station.levels, sheet.levels)
      and meaning.says(sheet.discharge, :discharge, station.discharge)
      and meaning.says(sheet.min_speed, :min_speed, station.min_speed * 10_000)
  }

  // There's a table unless something is lacking, and what's asked for really is.
  claim match result {
    :ready(_) => every missing: Missing { not lacks(sheet, missing) }
    :lacking(missing) => lacks(sheet, missing)
  }

  main = pipeline_of(sheet.main, "") else return :lacking(:main)
  if main.pipes.is_empty() { return :lacking(:main) }
  min_speed = Quantity.min_speed.parse(sheet.min_speed) else return :lacking(:min_speed)
  levels = levels_of(sheet.levels)
  if levels.is_empty() { return :lacking(:levels) }
  discharge = Quantity.discharge.parse(sheet.discharge) else return :lacking(:discharge)

  names = pump_names(sheet)
  slots = List.filled_by(sheet.pumps.size, i => slot_of(sheet.pumps[i], names[i]))
  :ready(Station {
    slots,
    main,
    levels,
    discharge: millionths(discharge),
    min_speed: hundredths(min_speed),
  })
}

spec fn lacks(sheet: Sheet, missing: Missing) -> Bool {
  match missing {
    :main => sheet.main.all(row => row.is_blank()) or not meaning.are_pipes_finished(sheet.main)
    :min_speed => not meaning.is_valid(sheet.min_speed, :min_speed)
    :discharge => not meaning.is_valid(sheet.discharge, :discharge)
    :levels => every row in sheet.levels { not meaning.is_valid(row.height, :level) }
  }
}

spec fn is_slot_for(slot: Slot, typed: TypedPump) -> Bool {
  if slot.pump is some(pump) { meaning.is_typed_pump(pump, typed) } else { not is_usable(typed) }
}

spec fn is_usable(typed: TypedPump) -> Bool {
  readings_of(typed.readings) is some(readings)
    and readings.size >= 2
    and all_fall(readings)
    and meaning.are_pipes_finished(typed.branch)
    and meaning.is_valid(typed.efficiency, :efficiency)
}

// In liters an hour.
pub fn inflow_of(sheet: Sheet) -> Int? {
  // Nothing is rounded off, so a flow that meets this meets what was typed.
  claim match Quantity.inflow.parse(sheet.inflow) {
    some(typed) => result is some(liters) and liters * 1000 == typed.units
    none => result is none
  }

  thousandths(try Quantity.inflow.parse(sheet.inflow))
}

pub fn pump_names(sheet: Sheet) -> List<Text> {
  distinct_names(sheet.pumps.map(pump => as_one_pump(pump.name)), "P")
}

// A + by itself joins the pumps of a combination, so in a name it's spelled out.
fn as_one_pump(name: Str) -> Text {
  unicode.trim(name).words().list().map(word => if word == "+" { "plus" } else { word }).join(" ")
}

pub fn level_names(rows: [TypedLevel]) -> List<Text> {
  distinct_names(rows.map(row => row.name), "Level ")
}

// Any of these might be the lowest, so no advice can be given until there are none.
pub fn unfinished_levels(rows: [TypedLevel]) -> List<Text> {
  spec labels = level_names(rows)
  claim result.size == rows.count(row => meaning.is_level_unfinished(row))
  claim every i, row in rows {
    if meaning.is_level_unfinished(row) { i < labels.size and result.has(labels[i]) }
  }

  // When there's advice, no level that was typed is missing from the table.
  claim if result.is_empty() {
    every row in rows {
      row.is_blank()
        or any level in levels_of(rows) { meaning.says(row.height, :level, level.height) }
    }
  }

  names = level_names(rows)
  var found = List<Text>()
  for i, row in rows {
    if not row.is_blank() and Quantity.level.parse(row.height) is none { found.push(names[i]) }
  }

  found
}

fn slot_of(typed: TypedPump, name: Str) -> Slot {
  Slot {
    name,
    is_available: typed.is_available,
    pump: pump_of(typed, name),
    lowest_hertz: lowest_hertz_of(typed),
  }
}

pub fn lowest_hertz_of(typed: TypedPump) -> SlowHertz? {
  claim meaning.is_typed_drive(result, typed)

  ones(try Quantity.lowest_frequency.parse(typed.lowest_frequency))
}

pub fn pump_of(typed: TypedPump, name: Str) -> Pump? {
  claim (result is not none) == is_usable(typed)
  claim if result is some(pump) { meaning.is_typed_pump(pump, typed) }

  curve = Curve(try readings_of(typed.readings)) catch _ { return none }
  branch = try pipeline_of(typed.branch, "{name} ")
  percent = try Quantity.efficiency.parse(typed.efficiency)
  Pump { curve, branch, efficiency: F64(percent) / 100.0 }
}

// Returns none if a reading is unfinished. The line that would be drawn past it may lie above it.
pub fn readings_of(rows: [TypedReading]) -> List<Reading>? {
  claim (result is not none) == meaning.are_readings_finished(rows)
  claim if result is some(found) { meaning.are_typed_readings(found, rows) }

  var readings = List<Reading>()
  for row in rows {
    if not row.is_blank() { readings.push(try reading_of(row)) }
  }

  readings
}

// The power is optional, so one that can't be read counts as not measured.
pub fn reading_of(typed: TypedReading) -> Reading? {
  claim if result is some(reading) { meaning.is_typed_reading(reading, typed) }

  Reading {
    flow: thousandths(try Quantity.flow.parse(typed.flow)),
    head: millionths(try Quantity.head.parse(typed.head)),
    power: power_of(typed),
  }
}

// Whether a power was typed that can't be read, or that's too low for its flow and head.
pub fn has_wrong_power(reading: TypedReading) -> Bool {
  if Quantity.power.parse(reading.power) is none { return not reading.power.is_blank() }
  reading_of(reading) is some(whole) and whole.usable_power() is none
}

fn power_of(typed: TypedReading) -> Watts? { thousandths(try Quantity.power.parse(typed.power)) }

fn pipeline_of(rows: [TypedPipe], name_prefix: Str) -> Pipeline? {
  claim (result is not none) == meaning.are_pipes_finished(rows)
  claim if result is some(line) { meaning.are_typed_pipes(line.pipes, rows) }

  names = distinct_names(rows.map(row => row.name), "Pipe ")
  var pipes = List<Pipe>()
  for i, row in rows {
    if row.is_blank() { continue }
    pipes.push(try pipe_of(row, name_prefix + names[i]))
  }

  Pipeline(pipes)
}

fn pipe_of(typed: TypedPipe, name: Str) -> Pipe? {
  claim (result is not none) == meaning.is_pipe_finished(typed)
  claim if result is some(pipe) { meaning.is_typed_pipe(pipe, typed) }

  Pipe {
    name,
    length: F64(try Quantity.length.parse(typed.length)),
    diameter: F64(try Quantity.diameter.parse(typed.diameter)) / 1000.0,
    friction: F64(try Quantity.friction.parse(typed.friction)),
    fittings: if typed.fittings.is_blank() {
      0.0
    } else {
      F64(try Quantity.fittings.parse(typed.fittings))
    },
  }
}

// They're sorted from the lowest up.
fn levels_of(rows: [TypedLevel]) -> List<Level> {
  claim meaning.are_typed_levels(result, rows)

  names = level_names(rows)
  var levels = List<Level>()
  for i, row in rows {
    invariant every typed in rows[..i] { meaning.has_column(typed, levels) }

    height = Quantity.level.parse(row.height) else continue
    levels.push(Level { name: names[i], height: millionths(height) })
  }

  levels.sorted_by(level => level.height)
}

// Fills in blank names and numbers repeated ones, so that no two rows or columns look the same.
fn distinct_names(typed: [Text], default_prefix: Str) -> List<Text> {
  var names = List<Text>()
  for i, text in typed {
    trimmed = unicode.trim(text)
    base: Text = if trimmed.is_empty() { "{default_prefix}{i + 1}" } else { trimmed }
    var name = copy base, number = 1
    while names.has(name) {
      number += 1
      name = "{base} ({number})"
    }

    names.push(name)
  }

  names
}

fn millionths(amount: Amount) -> Int { amount.units }
fn thousandths(amount: Amount) -> Int { amount.units / 1000 }
fn hundredths(amount: Amount) -> Int { amount.units / 10_000 }
fn ones(amount: Amount) -> Int { amount.units / 1_000_000 }
