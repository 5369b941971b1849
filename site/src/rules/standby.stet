// The test of losing one pump. `level` is a column of the table, and `inflow` is in liters an hour.
import ./advice {
  Verdict, advise_without, choice_is_real, falls_short, has_offer, is_assured, is_sure, keeps_up,
  minimum_is_real,
}
import ./balance { Point }
import ./combination { Position }
import ./duty_table { Row, duty_table }
import ./station { Station }

pub type Coverage = covered | uncertain | uncovered

// What the others can do without this pump.
pub data Loss { pump: Position, verdict: Verdict }

pub data Standby { coverage: Coverage, losses: List<Loss> }

// Returns none if there's no pump to lose.
pub fn standby_for(station: Station, rows: [Row], level: Size, inflow: Int) -> Standby? {
  spec pumps = station.available().positions()
  claim (result is none) == pumps.is_empty()

  // Each available pump is lost in turn.
  claim if result is some(standby) {
    standby.losses.size == pumps.size and every i, loss in standby.losses {
      loss.pump == pumps[i]
        and identical(loss.verdict, advise_without(loss.pump, rows, level, inflow))
    }
  }

  // It's covered just when, whichever pump is lost, a row without it has a setting that
  // qualifies or a minimum that's enough.
  claim if result is some(standby) {
    (standby.coverage is :covered)
      == every lost in pumps { has_fallback(lost, rows, level, inflow) }
  }

  // It's uncovered just when, without some pump, every row is known to fall short.
  claim if result is some(standby) {
    (standby.coverage is :uncovered)
      == any lost in pumps { is_essential(lost, rows, level, inflow) }
  }

  losses = station.available().positions().map(pump => loss_of(pump, rows, level, inflow))
  if losses.is_empty() { return none }
  Standby { coverage: worst_of(losses), losses }
}

fn loss_of(pump: Position, rows: [Row], level: Size, inflow: Int) -> Loss {
  claim (result.verdict is :met(_) | :assured(_)) == has_fallback(pump, rows, level, inflow)
  claim (result.verdict is :short(_)) == is_essential(pump, rows, level, inflow)

  Loss { pump, verdict: advise_without(pump, rows, level, inflow) }
}

fn worst_of(losses: [Loss]) -> Coverage {
  if losses.any(loss => loss.verdict is :short(_)) { return :uncovered }
  if losses.any(loss => loss.verdict is :unknown(_)) { :uncertain } else { :covered }
}

spec fn has_fallback(lost: Position, rows: [Row], level: Size, inflow: Int) -> Bool {
  any row in rows {
    not row.pumps.has(lost) and (has_offer(row, level, inflow) or is_assured(row, level, inflow))
  }
}

spec fn is_essential(lost: Position, rows: [Row], level: Size, inflow: Int) -> Bool {
  every row in rows { row.pumps.has(lost) or falls_short(row, level, inflow) }
}

// From the station to "Still covered": whichever pump breaks down, the engineer has been told which
// others to run, and those keep the wet well from rising. Beyond their readings, `real` is wherever
// they turn out to work.
pub proof fn covered_never_floods(
  station: Station,
  level: Size,
  inflow: Int,
  broken: Position,
  real: Point,
) {
  require level < station.levels.size
  require broken < station.slots.size and station.slots[broken].is_available
  claim if standby_for(station, duty_table(station), level, inflow) is some(standby)
      and standby.coverage is :covered {
    any loss in standby.losses {
      loss.pump == broken and match loss.verdict {
        :met(fallback) => not fallback.pumps.has(broken)
          and keeps_up(station, fallback, station.levels[level], inflow)
        :assured(minimum) => not minimum.pumps.has(broken)
          and is_sure(station, minimum, station.levels[level], inflow, real)
        :short(_) | :unknown(_) => false
      }
    }
  }

  prove station.available().positions().has(broken)

  fallback_keeps_up(station, level, inflow, broken)
  assured_fallback_is_sure(station, level, inflow, broken, real)
}

// Each "Without P1: P2 gives…" holds by itself, even if another loss isn't covered.
pub proof fn fallback_keeps_up(station: Station, level: Size, inflow: Int, lost: Position) {
  require level < station.levels.size
  claim if advise_without(lost, duty_table(station), level, inflow) is :met(fallback) {
    keeps_up(station, fallback, station.levels[level], inflow)
  }

  if advise_without(lost, duty_table(station), level, inflow) is :met(fallback) {
    choice_is_real(station, level, fallback)
  }
}

// So does each "Without P1: P2 gives at least…".
pub proof fn assured_fallback_is_sure(
  station: Station,
  level: Size,
  inflow: Int,
  lost: Position,
  real: Point,
) {
  require level < station.levels.size
  claim if advise_without(lost, duty_table(station), level, inflow) is :assured(minimum) {
    is_sure(station, minimum, station.levels[level], inflow, real)
  }

  if advise_without(lost, duty_table(station), level, inflow) is :assured(minimum) {
    minimum_is_real(station, level, minimum, real)
  }
}
