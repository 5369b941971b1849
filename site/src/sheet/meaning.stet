// What it means for a station to be the one that was typed. These are only for claims, and must not
// call interpret's helpers, or one slip would change both.
import ../rules/curve { Reading }
import ../rules/pipe { Pipe }
import ../rules/pump { Pump }
import ../rules/station { Level }
import ../rules/units { SlowHertz }
import ./quantity { Quantity }
import ./sheet { TypedLevel, TypedPipe, TypedPump, TypedReading }

// Whether the text is exactly this many millionths of the quantity's unit.
pub spec fn says(text: Str, quantity: Quantity, millionths: Int) -> Bool {
  quantity.parse(text) is some(amount) and amount.units == millionths
}

// Whether the value is the typed number divided by `scale`.
spec fn says_scaled(text: Str, quantity: Quantity, value: F64, scale: F64) -> Bool {
  quantity.parse(text) is some(amount) and identical(value, F64(amount) / scale)
}

spec fn says_float(text: Str, quantity: Quantity, value: F64) -> Bool {
  quantity.parse(text) is some(amount) and identical(value, F64(amount))
}

pub spec fn is_valid(text: Str, quantity: Quantity) -> Bool { quantity.parse(text) is not none }

pub spec fn is_typed_pump(pump: Pump, typed: TypedPump) -> Bool {
  are_typed_readings(pump.curve.readings, typed.readings)
    and are_typed_pipes(pump.branch.pipes, typed.branch)
    and says_scaled(typed.efficiency, :efficiency, pump.efficiency, 100.0)
}

pub spec fn is_typed_drive(lowest_hertz: SlowHertz?, typed: TypedPump) -> Bool {
  match lowest_hertz {
    some(hertz) => says(typed.lowest_frequency, :lowest_frequency, hertz * 1_000_000)
    none => not is_valid(typed.lowest_frequency, :lowest_frequency)
  }
}

// No reading is made up, and none is left out.
pub spec fn are_typed_readings(readings: [Reading], rows: [TypedReading]) -> Bool {
  readings.size == rows.count(row => not row.is_blank())
    and every reading in readings {
      any row in rows { is_typed_reading(reading, row) }
    }
    and every row in rows {
      row.is_blank() or any reading in readings { is_typed_reading(reading, row) }
    }
}

pub spec fn is_typed_reading(reading: Reading, row: TypedReading) -> Bool {
  says(row.flow, :flow, reading.flow * 1000)
    and says(row.head, :head, reading.head)
    and match reading.power {
      some(watts) => says(row.power, :power, watts * 1000)
      none => not is_valid(row.power, :power)
    }
}

// The power has no say in this.
pub spec fn are_readings_finished(rows: [TypedReading]) -> Bool {
  every row in rows {
    row.is_blank() or (is_valid(row.flow, :flow) and is_valid(row.head, :head))
  }
}

// There's a pipe for each row that isn't blank, in the same order.
pub spec fn are_typed_pipes(pipes: [Pipe], rows: [TypedPipe]) -> Bool {
  filled = rows.filter(row => not row.is_blank())
  pipes.size == filled.size and every i, pipe in pipes { is_typed_pipe(pipe, filled[i]) }
}

pub spec fn is_typed_pipe(pipe: Pipe, row: TypedPipe) -> Bool {
  says_float(row.length, :length, pipe.length)
    and says_scaled(row.diameter, :diameter, pipe.diameter, 1000.0)
    and says_float(row.friction, :friction, pipe.friction)
    and if row.fittings.is_blank() {
      identical(pipe.fittings, 0.0)
    } else {
      says_float(row.fittings, :fittings, pipe.fittings)
    }
}

pub spec fn are_pipes_finished(rows: [TypedPipe]) -> Bool {
  every row in rows { row.is_blank() or is_pipe_finished(row) }
}

pub spec fn is_pipe_finished(row: TypedPipe) -> Bool {
  is_valid(row.length, :length)
    and is_valid(row.diameter, :diameter)
    and is_valid(row.friction, :friction)
    and (row.fittings.is_blank() or is_valid(row.fittings, :fittings))
}

// They go from the lowest up.
pub spec fn are_typed_levels(levels: [Level], rows: [TypedLevel]) -> Bool {
  levels.size == rows.count(row => is_valid(row.height, :level))
    and every level in levels {
      any row in rows { says(row.height, :level, level.height) }
    }
    and every row in rows { has_column(row, levels) }
    and every i in 1..levels.size { levels[i - 1].height <= levels[i].height }
}

pub spec fn is_level_unfinished(row: TypedLevel) -> Bool {
  not is_valid(row.height, :level) and not (row.name.is_blank() and row.height.is_blank())
}

// An unfinished level needs none.
pub spec fn has_column(row: TypedLevel, levels: [Level]) -> Bool {
  not is_valid(row.height, :level) or any level in levels { says(row.height, :level, level.height) }
}
