// The terms in which the advice's claims are written. They're only for claims, and must not call
// the advice's own helpers, or one slip would change both.
import ./advice { CellFlow, Choice }
import ./duty_table { Row }
import ./units { Hertz }

pub spec fn is_in_table(choice: Choice, rows: [Row], level: Size) -> Bool {
  any row in rows {
    row.pumps == choice.pumps
      and row.cell_at(level, choice.hertz) is some(:running(duty))
      and identical(duty, choice.duty)
  }
}

// It meets the inflow, and only at 50 Hz may it settle.
pub spec fn qualifies(choice: Choice, inflow: Int) -> Bool {
  choice.duty.flow >= inflow and (choice.hertz == 50 or not choice.duty.settles())
}

// The row's setting at this frequency, if it has figures and qualifies.
pub spec fn offer(row: Row, level: Size, hertz: Hertz, inflow: Int) -> Choice? {
  some(:running(duty)) = row.cell_at(level, hertz) else return none
  choice = Choice { pumps: row.pumps, hertz, duty }
  if qualifies(choice, inflow) { choice } else { none }
}

pub spec fn has_offer(row: Row, level: Size, inflow: Int) -> Bool {
  any hertz: Hertz { offer(row, level, hertz, inflow) is not none }
}

// A tie in energy goes to fewer pumps, and then to the higher frequency.
pub spec fn is_no_worse(choice: Choice, other: Choice) -> Bool {
  if choice.duty.energy != other.duty.energy { return choice.duty.energy < other.duty.energy }
  if choice.pumps.size() != other.pumps.size() { return choice.pumps.size() < other.pumps.size() }
  choice.hertz >= other.hertz
}

pub spec fn has_no_better(row: Row, level: Size, inflow: Int, pick: Choice?) -> Bool {
  every hertz: Hertz {
    if offer(row, level, hertz, inflow) is some(other) {
      pick is some(choice) and is_no_worse(choice, other)
    }
  }
}

// No setting qualifies, and the 50 Hz cell is known to fall short. One that's beyond the readings,
// or lacks data, isn't.
pub spec fn falls_short(row: Row, level: Size, inflow: Int) -> Bool {
  not has_offer(row, level, inflow) and match row.cells.get(level) {
    some(:running(duty)) => duty.flow < inflow
    some(:off_curve(_, _) | :needs_data) => false
    some(:shut_out(_)) | none => true
  }
}

spec fn shows(row: Row, level: Size, shown: CellFlow) -> Bool {
  row.pumps == shown.pumps and match row.cells.get(level) {
    some(:running(duty)) => duty.flow == shown.flow and not shown.is_at_least
    some(:off_curve(_, some(flow))) => flow == shown.flow and shown.is_at_least
    else => false
  }
}

pub spec fn is_shown(shown: CellFlow, rows: [Row], level: Size) -> Bool {
  any row in rows { shows(row, level, shown) }
}

pub spec fn at_least_meets(row: Row, level: Size, inflow: Int) -> Bool {
  row.at_least(level) is some(flow) and flow >= inflow
}

// It's the "at least" flow of its own row. Any other that meets the inflow has more pumps, or as
// many and a lesser flow, or else ties with it and comes later.
pub spec fn is_leanest(enough: CellFlow, rows: [Row], level: Size, inflow: Int) -> Bool {
  enough.is_at_least and any at, row in rows {
    shows(row, level, enough) and every i, other in rows {
      if other.at_least(level) is some(flow) and flow >= inflow {
        if other.pumps.size() != row.pumps.size() {
          other.pumps.size() > row.pumps.size()
        } else {
          flow < enough.flow or (flow == enough.flow and at <= i)
        }
      }
    }
  }
}

// No row shows more. A tie goes to a known flow, and then to the earlier row.
pub spec fn is_first_greatest(most: CellFlow, rows: [Row], level: Size) -> Bool {
  any at, row in rows {
    shows(row, level, most) and every i, other in rows {
      match other.cells.get(level) {
        some(:running(duty)) =>
          duty.flow < most.flow or (duty.flow == most.flow and not most.is_at_least and at <= i)
        some(:off_curve(_, some(flow))) =>
          flow < most.flow or (flow == most.flow and (not most.is_at_least or at <= i))
        else => true
      }
    }
  }
}

pub spec fn gives_no_more(row: Row, level: Size, most: CellFlow?) -> Bool {
  match row.cells.get(level) {
    some(:running(duty)) => most is some(shown) and duty.flow <= shown.flow
    some(:off_curve(_, some(flow))) => most is some(shown) and flow <= shown.flow
    else => true
  }
}
