// What an engineer who follows the advice can count on. The claims in advice.stet and standby.stet
// are about any table, and these carry them back to the station that it was worked out for.
import ./advice { CellFlow, Choice, advise, advise_without, cheapest_clean, estimated_rival }
import ./advice_spec { is_in_table, is_shown, offer, qualifies }
import ./balance { Point, at_least_holds, balance, could_be }
import ./combination { Combination, Position }
import ./duty { cell_for, has_slow_pipe }
import ./duty_table { duty_table }
import ./standby { standby_for }
import ./station { Level, Station }
import ./units { Hertz }

// From the station to the advice: an engineer who follows it runs only available pumps, and what
// they give together at that level keeps the wet well from rising.
pub proof fn advice_never_floods(station: Station, level: Size, inflow: Int) {
  require level < station.levels.size
  claim if advise(duty_table(station), level, inflow) is :met(choice) {
    keeps_up(station, choice, station.levels[level], inflow)
  }

  if advise(duty_table(station), level, inflow) is :met(choice) {
    choice_is_real(station, level, choice)
  }
}

// The same goes for pumps that are called enough beyond their readings, wherever they really work.
pub proof fn at_least_never_floods(station: Station, level: Size, inflow: Int, real: Point) {
  require level < station.levels.size
  claim if advise(duty_table(station), level, inflow) is :met_at_least(enough) {
    keeps_up_at_least(station, enough, station.levels[level], inflow, real)
  }

  if advise(duty_table(station), level, inflow) is :met_at_least(enough) {
    at_least_is_real(station, level, enough, real)
  }
}

// From the station to "Still covered": whichever pump breaks down, the engineer has been told which
// others to run, and those keep the wet well from rising. Beyond their readings, `real` is wherever
// they turn out to work.
pub proof fn covered_never_floods(
  station: Station,
  level: Size,
  inflow: Int,
  broken: Position,
  real: Point,
) {
  require level < station.levels.size
  require broken < station.slots.size and station.slots[broken].is_available
  claim if standby_for(station, duty_table(station), level, inflow) is some(standby)
      and standby.coverage is :covered {
    any loss in standby.losses {
      loss.pump == broken and match loss.verdict {
        :met(fallback) => not fallback.pumps.has(broken)
          and keeps_up(station, fallback, station.levels[level], inflow)
        :met_at_least(enough) => not enough.pumps.has(broken)
          and keeps_up_at_least(station, enough, station.levels[level], inflow, real)
        :short(_) | :unknown(_) => false
      }
    }
  }

  prove station.available().positions().has(broken)

  fallback_keeps_up(station, level, inflow, broken)
  fallback_keeps_up_at_least(station, level, inflow, broken, real)
}

// Each "Without P1: P2 gives…" holds by itself, even if another loss isn't covered.
pub proof fn fallback_keeps_up(station: Station, level: Size, inflow: Int, lost: Position) {
  require level < station.levels.size
  claim if advise_without(lost, duty_table(station), level, inflow) is :met(fallback) {
    keeps_up(station, fallback, station.levels[level], inflow)
  }

  if advise_without(lost, duty_table(station), level, inflow) is :met(fallback) {
    choice_is_real(station, level, fallback)
  }
}

// So does each "Without P1: P2 gives at least…".
pub proof fn fallback_keeps_up_at_least(
  station: Station,
  level: Size,
  inflow: Int,
  lost: Position,
  real: Point,
) {
  require level < station.levels.size
  claim if advise_without(lost, duty_table(station), level, inflow) is :met_at_least(enough) {
    keeps_up_at_least(station, enough, station.levels[level], inflow, real)
  }

  if advise_without(lost, duty_table(station), level, inflow) is :met_at_least(enough) {
    at_least_is_real(station, level, enough, real)
  }
}

// An engineer who tries every setting by hand finds none that qualifies and beats the pick.
pub proof fn no_setting_is_cheaper(
  station: Station,
  level: Size,
  inflow: Int,
  pumps: Combination,
  hertz: Hertz,
) {
  require level < station.levels.size
  require pumps.is_part_of(station.available()) and station.is_setting(pumps, hertz)
  claim if cell_for(station.at(hertz), pumps, station.levels[level]) is :running(duty)
      and duty.flow >= inflow
      and (hertz == 50 or not duty.settles()) {
    advise(duty_table(station), level, inflow) is :met(pick) and pick.duty.energy <= duty.energy
  }

  rows = duty_table(station)
  if rows.find_where(row => row.pumps == pumps) is some(at)
      and cell_for(station.at(hertz), pumps, station.levels[level]) is :running(duty)
      and duty.flow >= inflow
      and (hertz == 50 or not duty.settles()) {
    prove rows[at].cell_at(level, hertz) is some(:running(same)) and identical(same, duty)
    prove offer(rows[at], level, hertz, inflow) is some(other) and other.duty.energy == duty.energy
  }
}

// Whichever part of the advice an engineer follows, it harms neither a pump nor a pipe.
pub proof fn advice_slows_safely(station: Station, level: Size, inflow: Int, lost: Position) {
  require level < station.levels.size

  spec rows = duty_table(station)
  claim if advise(rows, level, inflow) is :met(pick) { is_safe(station, pick) }
  claim if advise_without(lost, rows, level, inflow) is :met(fallback) {
    is_safe(station, fallback)
  }

  claim if cheapest_clean(rows, level, inflow) is some(clean) { is_safe(station, clean) }
  claim if estimated_rival(rows, level, inflow) is some(rival) { is_safe(station, rival) }

  // Each is a setting in the table that qualifies, and any such setting is safe.
  if advise(rows, level, inflow) is :met(pick) { offer_is_safe(station, level, inflow, pick) }
  if advise_without(lost, rows, level, inflow) is :met(fallback) {
    offer_is_safe(station, level, inflow, fallback)
  }

  if cheapest_clean(rows, level, inflow) is some(clean) {
    offer_is_safe(station, level, inflow, clean)
  }

  if estimated_rival(rows, level, inflow) is some(rival) {
    offer_is_safe(station, level, inflow, rival)
  }
}

// Its pumps are all available, and together at its frequency they give at least the inflow.
spec fn keeps_up(station: Station, choice: Choice, level: Level, inflow: Int) -> Bool {
  choice.pumps.is_part_of(station.available())
    and station.at(choice.hertz).pumps_in(choice.pumps) is some(pumps)
    and balance(pumps, station.system_at(level)) is :found(point)
    and point.flow >= inflow
}

// Its pumps are all available, and if they could work at this point, that meets the inflow.
spec fn keeps_up_at_least(
  station: Station,
  enough: CellFlow,
  level: Level,
  inflow: Int,
  real: Point,
) -> Bool {
  enough.pumps.is_part_of(station.available())
    and station.pumps_in(enough.pumps) is some(pumps)
    and if could_be(real, pumps, station.system_at(level)) { real.flow >= inflow }
}

// No pump runs below its lowest frequency, and while one is slowed, no pipe is too slow.
spec fn is_safe(station: Station, choice: Choice) -> Bool {
  every at in choice.pumps.positions() {
    at < station.slots.size and (station.slots[at].lowest_hertz else 0) <= choice.hertz
  } and (choice.hertz == 50 or not has_slow_pipe(station, choice.duty.shares, choice.duty.flow))
}

// What's in the table is a setting of available pumps, with that setting's own figures.
pub proof fn choice_is_real(station: Station, level: Size, choice: Choice) {
  require level < station.levels.size and is_in_table(choice, duty_table(station), level)
  claim choice.pumps.is_part_of(station.available())
    and station.is_setting(choice.pumps, choice.hertz)
  claim cell_for(station.at(choice.hertz), choice.pumps, station.levels[level]) is :running(duty)
    and identical(duty, choice.duty)
  claim keeps_up(station, choice, station.levels[level], choice.duty.flow)
}

pub proof fn at_least_is_real(station: Station, level: Size, enough: CellFlow, real: Point) {
  require level < station.levels.size
    and enough.is_at_least
    and is_shown(enough, duty_table(station), level)
  claim keeps_up_at_least(station, enough, station.levels[level], enough.flow, real)

  system = station.system_at(station.levels[level])
  if station.pumps_in(enough.pumps) is some(pumps) and could_be(real, pumps, system) {
    at_least_holds(pumps, system, real)
  }
}

proof fn offer_is_safe(station: Station, level: Size, inflow: Int, choice: Choice) {
  require level < station.levels.size
  require is_in_table(choice, duty_table(station), level) and qualifies(choice, inflow)
  claim is_safe(station, choice)

  choice_is_real(station, level, choice)
}
