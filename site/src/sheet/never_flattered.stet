// The brief's rule about curves, all the way from the typed text to a cell.
import ../rules/combination { Combination }
import ../rules/curve { are_apart, are_moved }
import ../rules/duty { Share, cell_for }
import ../rules/pump { Pump }
import ../rules/station { Level }
import ../rules/units { Hertz }
import ./interpret { interpret }
import ./meaning
import ./quantity { Quantity }
import ./sheet { Sheet, TypedReading }

// In every cell that has figures, at any frequency, each pump works between two of its own typed
// readings, and doesn't outdo any of them. Those of a slowed pump are first moved to its frequency.
pub proof fn no_pump_is_flattered(sheet: Sheet, running: Combination, level: Level, hertz: Hertz) {
  claim if interpret(sheet) is :ready(station)
      and cell_for(station.at(hertz), running, level) is :running(duty) {
    every share in duty.shares { is_as_typed(share, sheet, hertz) }
  }

  if interpret(sheet) is :ready(station)
      and cell_for(station.at(hertz), running, level) is :running(duty)
      and station.at(hertz).pumps_in(running) is some(pumps) {
    prove every i, share in duty.shares { is_as_typed(share, sheet, hertz) } by {
      if station.slots[share.pump].pump is some(tested) {
        own_hertz: Hertz = if station.slots[share.pump].lowest_hertz is none { 50 } else { hertz }
        curve_is_borne_out(pumps[i], tested, sheet.pumps[share.pump].readings, share, own_hertz)
      }
    }
  }
}

// A pump with a drive runs at the setting's frequency, which it allows, and any other at 50 Hz.
spec fn is_as_typed(share: Share, sheet: Sheet, hertz: Hertz) -> Bool {
  typed = sheet.pumps.get(share.pump) else return false
  match Quantity.lowest_frequency.parse(typed.lowest_frequency) {
    some(lowest) => lowest.units <= hertz * 1_000_000 and is_borne_out(share, typed.readings, hertz)
    none => is_borne_out(share, typed.readings, 50)
  }
}

// A reading's flow moves by hertz/50, and its head by the square of that. Both sides of each
// comparison are multiplied out, so that nothing is rounded.
spec fn is_borne_out(share: Share, rows: [TypedReading], hertz: Hertz) -> Bool {
  flow = share.flow * 1000 * 50
  any row in rows {
    Quantity.flow.parse(row.flow) is some(tested) and tested.units * hertz <= flow
  }
    and any row in rows {
      Quantity.flow.parse(row.flow) is some(tested) and tested.units * hertz >= flow
    }
    and every row in rows { row.is_blank() or stays_under(share, row, hertz) }
}

// At a reading's flow or more, the pump isn't credited with more than that reading's head.
spec fn stays_under(share: Share, row: TypedReading, hertz: Hertz) -> Bool {
  Quantity.flow.parse(row.flow) is some(flow)
    and Quantity.head.parse(row.head) is some(head)
    and (share.flow * 1000 * 50 < flow.units * hertz
      or share.head * 2500 <= head.units * hertz * hertz)
}

// `pump` is `tested` as it runs at this frequency.
proof fn curve_is_borne_out(
  pump: Pump,
  tested: Pump,
  rows: [TypedReading],
  share: Share,
  hertz: Hertz,
) {
  require meaning.are_typed_readings(tested.curve.readings, rows)
  require if hertz == 50 {
    identical(pump, tested)
  } else {
    are_moved(pump.curve.readings, tested.curve.readings, hertz)
  }

  require pump.curve.covers(share.flow) and share.head == pump.curve.head_at(share.flow)
  claim is_borne_out(share, rows, hertz)

  // The two readings that it works between are the ends of its tested curve.
  (first, last) = (tested.curve.first(), tested.curve.last())
  prove first.flow * hertz <= share.flow * 50 <= last.flow * hertz
  prove any row in rows { meaning.is_typed_reading(first, row) }
  prove any row in rows { meaning.is_typed_reading(last, row) }
}

// No setting loses its figures to rounding: a curve that was typed can always be slowed.
pub proof fn typed_curve_can_be_slowed(pump: Pump, rows: [TypedReading], hertz: Hertz) {
  require meaning.are_typed_readings(pump.curve.readings, rows)
  claim are_apart(pump.curve.readings) and pump.curve.slowed(hertz) is not none
}
