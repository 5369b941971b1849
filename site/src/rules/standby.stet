// The test of losing one pump. `level` is a column of the table, and `inflow` is in liters an hour.
import ./advice { Verdict, advise_without }
import ./advice_spec { at_least_meets, falls_short, has_offer }
import ./combination { Position }
import ./duty_table { Row }
import ./station { Station }

pub type Coverage = covered | uncertain | uncovered

// What the others can do without this pump.
pub data Loss { pump: Position, verdict: Verdict }

pub data Standby { coverage: Coverage, losses: List<Loss> }

// Returns none if there's no pump to lose.
pub fn standby_for(station: Station, rows: [Row], level: Size, inflow: Int) -> Standby? {
  spec pumps = station.available().positions()
  claim (result is none) == pumps.is_empty()

  // Each available pump is lost in turn.
  claim if result is some(standby) {
    standby.losses.size == pumps.size and every i, loss in standby.losses {
      loss.pump == pumps[i]
        and identical(loss.verdict, advise_without(loss.pump, rows, level, inflow))
    }
  }

  // It's covered just when, whichever pump is lost, a row without it has a setting that
  // qualifies or an "at least" flow that's enough.
  claim if result is some(standby) {
    (standby.coverage is :covered)
      == every lost in pumps { has_fallback(lost, rows, level, inflow) }
  }

  // It's uncovered just when, without some pump, every row is known to fall short.
  claim if result is some(standby) {
    (standby.coverage is :uncovered)
      == any lost in pumps { is_essential(lost, rows, level, inflow) }
  }

  losses = station.available().positions().map(pump => loss_of(pump, rows, level, inflow))
  if losses.is_empty() { return none }
  Standby { coverage: worst_of(losses), losses }
}

fn loss_of(pump: Position, rows: [Row], level: Size, inflow: Int) -> Loss {
  claim (result.verdict is :met(_) | :met_at_least(_)) == has_fallback(pump, rows, level, inflow)
  claim (result.verdict is :short(_)) == is_essential(pump, rows, level, inflow)

  Loss { pump, verdict: advise_without(pump, rows, level, inflow) }
}

fn worst_of(losses: [Loss]) -> Coverage {
  if losses.any(loss => loss.verdict is :short(_)) { return :uncovered }
  if losses.any(loss => loss.verdict is :unknown(_)) { :uncertain } else { :covered }
}

spec fn has_fallback(lost: Position, rows: [Row], level: Size, inflow: Int) -> Bool {
  any row in rows {
    not row.pumps.has(lost)
      and (has_offer(row, level, inflow) or at_least_meets(row, level, inflow))
  }
}

spec fn is_essential(lost: Position, rows: [Row], level: Size, inflow: Int) -> Bool {
  every row in rows { row.pumps.has(lost) or falls_short(row, level, inflow) }
}
