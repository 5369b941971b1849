// The brief's rule about curves, all the way from the typed text to a cell.
import ../rules/combination { Combination }
import ../rules/duty { Share, cell_for }
import ../rules/pump { Pump }
import ../rules/station { Level }
import ./interpret { interpret }
import ./meaning
import ./quantity { Quantity }
import ./sheet { Sheet, TypedReading }

// In every cell that has figures, each pump works between two of its own typed readings, and
// doesn't outdo any of them.
pub proof fn no_pump_is_flattered(sheet: Sheet, running: Combination, level: Level) {
  claim if interpret(sheet) is :ready(station)
      and cell_for(station, running, level) is :running(duty) {
    every share in duty.shares {
      share.pump < sheet.pumps.size and is_borne_out(share, sheet.pumps[share.pump].readings)
    }
  }

  if interpret(sheet) is :ready(station)
      and cell_for(station, running, level) is :running(duty)
      and station.pumps_in(running) is some(pumps) {
    prove every i, share in duty.shares {
      share.pump < sheet.pumps.size and is_borne_out(share, sheet.pumps[share.pump].readings)
    } by {
      curve_is_borne_out(pumps[i], sheet.pumps[share.pump].readings, share)
    }
  }
}

spec fn is_borne_out(share: Share, rows: [TypedReading]) -> Bool {
  flow = share.flow * 1000
  any row in rows {
    Quantity.flow.parse(row.flow) is some(tested) and tested.units <= flow
  }
    and any row in rows {
      Quantity.flow.parse(row.flow) is some(tested) and tested.units >= flow
    }
    and every row in rows { row.is_blank() or stays_under(share, row) }
}

// At a reading's flow or more, the pump isn't credited with more than that reading's head.
spec fn stays_under(share: Share, row: TypedReading) -> Bool {
  Quantity.flow.parse(row.flow) is some(flow)
    and Quantity.head.parse(row.head) is some(head)
    and (share.flow * 1000 < flow.units or share.head <= head.units)
}

proof fn curve_is_borne_out(pump: Pump, rows: [TypedReading], share: Share) {
  require meaning.are_typed_readings(pump.curve.readings, rows)
  require pump.curve.covers(share.flow) and share.head == pump.curve.head_at(share.flow)
  claim is_borne_out(share, rows)
}
