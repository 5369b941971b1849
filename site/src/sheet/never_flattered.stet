// The brief's rule about curves, all the way from the typed text to a cell.
import ../rules/combination { Combination }
import ../rules/curve { are_apart, are_moved }
import ../rules/duty { Share, cell_for }
import ../rules/pump { Pump }
import ../rules/station { Level }
import ../rules/units { Hertz, SlowHertz }
import ./interpret { interpret }
import ./meaning
import ./quantity { Quantity }
import ./sheet { Sheet, TypedReading }

// In every cell that has figures, each pump works between two of its own typed readings, and
// doesn't outdo any of them.
pub proof fn no_pump_is_flattered(sheet: Sheet, running: Combination, level: Level) {
  claim if interpret(sheet) is :ready(station)
      and cell_for(station, running, level) is :running(duty) {
    every share in duty.shares {
      share.pump < sheet.pumps.size and is_borne_out(share, sheet.pumps[share.pump].readings)
    }
  }

  if interpret(sheet) is :ready(station)
      and cell_for(station, running, level) is :running(duty)
      and station.pumps_in(running) is some(pumps) {
    prove every i, share in duty.shares {
      share.pump < sheet.pumps.size and is_borne_out(share, sheet.pumps[share.pump].readings)
    } by {
      curve_is_borne_out(pumps[i], sheet.pumps[share.pump].readings, share)
    }
  }
}

spec fn is_borne_out(share: Share, rows: [TypedReading]) -> Bool {
  flow = share.flow * 1000
  any row in rows {
    Quantity.flow.parse(row.flow) is some(tested) and tested.units <= flow
  }
    and any row in rows {
      Quantity.flow.parse(row.flow) is some(tested) and tested.units >= flow
    }
    and every row in rows { row.is_blank() or stays_under(share, row) }
}

// At a reading's flow or more, the pump isn't credited with more than that reading's head.
spec fn stays_under(share: Share, row: TypedReading) -> Bool {
  Quantity.flow.parse(row.flow) is some(flow)
    and Quantity.head.parse(row.head) is some(head)
    and (share.flow * 1000 < flow.units or share.head <= head.units)
}

proof fn curve_is_borne_out(pump: Pump, rows: [TypedReading], share: Share) {
  require meaning.are_typed_readings(pump.curve.readings, rows)
  require pump.curve.covers(share.flow) and share.head == pump.curve.head_at(share.flow)
  claim is_borne_out(share, rows)
}

// The same holds below 50 Hz, where the readings of a pump with a drive have moved.
pub proof fn no_slowed_pump_is_flattered(
  sheet: Sheet,
  running: Combination,
  level: Level,
  hertz: SlowHertz,
) {
  claim if interpret(sheet) is :ready(station)
      and cell_for(station.at(hertz), running, level) is :running(duty) {
    every share in duty.shares { is_borne_out_at(share, sheet, hertz) }
  }

  if interpret(sheet) is :ready(station)
      and cell_for(station.at(hertz), running, level) is :running(duty)
      and station.at(hertz).pumps_in(running) is some(pumps) {
    prove every i, share in duty.shares { is_borne_out_at(share, sheet, hertz) } by {
      if station.slots[share.pump].pump is some(tested) {
        rows = sheet.pumps[share.pump].readings
        if station.slots[share.pump].lowest_hertz is none {
          curve_is_borne_out(pumps[i], rows, share)
        } else {
          moved_curve_is_borne_out(pumps[i], tested, rows, share, hertz)
        }
      }
    }
  }
}

spec fn is_borne_out_at(share: Share, sheet: Sheet, hertz: Hertz) -> Bool {
  typed = sheet.pumps.get(share.pump) else return false
  match Quantity.lowest_frequency.parse(typed.lowest_frequency) {
    some(lowest) =>
      lowest.units <= hertz * 1_000_000 and is_within_moved(share, typed.readings, hertz)
    none => is_borne_out(share, typed.readings)
  }
}

spec fn is_within_moved(share: Share, rows: [TypedReading], hertz: Hertz) -> Bool {
  flow = share.flow * 1000 * 50
  any row in rows {
    Quantity.flow.parse(row.flow) is some(tested) and tested.units * hertz <= flow
  }
    and any row in rows {
      Quantity.flow.parse(row.flow) is some(tested) and tested.units * hertz >= flow
    }
    and every row in rows { row.is_blank() or stays_under_moved(share, row, hertz) }
}

spec fn stays_under_moved(share: Share, row: TypedReading, hertz: Hertz) -> Bool {
  Quantity.flow.parse(row.flow) is some(flow)
    and Quantity.head.parse(row.head) is some(head)
    and (share.flow * 1000 * 50 < flow.units * hertz
      or share.head * 2500 <= head.units * hertz * hertz)
}

proof fn moved_curve_is_borne_out(
  slow: Pump,
  tested: Pump,
  rows: [TypedReading],
  share: Share,
  hertz: Hertz,
) {
  require meaning.are_typed_readings(tested.curve.readings, rows)
  require are_moved(slow.curve.readings, tested.curve.readings, hertz)
  require slow.curve.covers(share.flow) and share.head == slow.curve.head_at(share.flow)
  claim is_within_moved(share, rows, hertz)
}

// No setting loses its figures to rounding: a curve that was typed can always be slowed.
pub proof fn typed_curve_can_be_slowed(pump: Pump, rows: [TypedReading], hertz: Hertz) {
  require meaning.are_typed_readings(pump.curve.readings, rows)
  claim are_apart(pump.curve.readings) and pump.curve.slowed(hertz) is not none
}
