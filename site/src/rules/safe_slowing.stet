// What slowing must never do, all the way from the station to the advice. It's only for proofs.
import ./advice {
  Choice, advise, advise_without, cheapest_clean, choice_is_real, estimated_rival, is_in_table,
  offer, qualifies,
}
import ./combination { Combination, Position }
import ./duty { cell_for, has_slow_pipe }
import ./duty_table { duty_table }
import ./station { Station }
import ./units { Hertz }

// Whichever part of the advice an engineer follows, it harms neither a pump nor a pipe.
pub proof fn advice_slows_safely(station: Station, level: Size, inflow: Int, lost: Position) {
  require level < station.levels.size

  spec rows = duty_table(station)
  claim if advise(rows, level, inflow) is :met(pick) { is_safe(station, pick) }
  claim if advise_without(lost, rows, level, inflow) is :met(fallback) {
    is_safe(station, fallback)
  }

  claim if cheapest_clean(rows, level, inflow) is some(clean) { is_safe(station, clean) }
  claim if estimated_rival(rows, level, inflow) is some(rival) { is_safe(station, rival) }

  // Each is a setting in the table that qualifies, and any such setting is safe.
  if advise(rows, level, inflow) is :met(pick) { offer_is_safe(station, level, inflow, pick) }
  if advise_without(lost, rows, level, inflow) is :met(fallback) {
    offer_is_safe(station, level, inflow, fallback)
  }

  if cheapest_clean(rows, level, inflow) is some(clean) {
    offer_is_safe(station, level, inflow, clean)
  }

  if estimated_rival(rows, level, inflow) is some(rival) {
    offer_is_safe(station, level, inflow, rival)
  }
}

// No pump runs below its lowest frequency, and while one is slowed, no pipe is too slow.
spec fn is_safe(station: Station, choice: Choice) -> Bool {
  every at in choice.pumps.positions() {
    at < station.slots.size and (station.slots[at].lowest_hertz else 0) <= choice.hertz
  } and (choice.hertz == 50 or not has_slow_pipe(station, choice.duty.shares, choice.duty.flow))
}

proof fn offer_is_safe(station: Station, level: Size, inflow: Int, choice: Choice) {
  require level < station.levels.size
  require is_in_table(choice, duty_table(station), level) and qualifies(choice, inflow)
  claim is_safe(station, choice)

  choice_is_real(station, level, choice)
}

// An engineer who tries every setting by hand finds none that qualifies and beats the pick.
pub proof fn no_setting_is_cheaper(
  station: Station,
  level: Size,
  inflow: Int,
  pumps: Combination,
  hertz: Hertz,
) {
  require level < station.levels.size
  require pumps.is_part_of(station.available()) and station.is_setting(pumps, hertz)
  claim if cell_for(station.at(hertz), pumps, station.levels[level]) is :running(duty)
      and duty.flow >= inflow
      and (hertz == 50 or not duty.settles()) {
    advise(duty_table(station), level, inflow) is :met(pick) and pick.duty.energy <= duty.energy
  }

  rows = duty_table(station)
  if rows.find_where(row => row.pumps == pumps) is some(at)
      and cell_for(station.at(hertz), pumps, station.levels[level]) is :running(duty)
      and duty.flow >= inflow
      and (hertz == 50 or not duty.settles()) {
    prove rows[at].cell_at(level, hertz) is some(:running(same)) and identical(same, duty)
    prove offer(rows[at], level, hertz, inflow) is some(other) and other.duty.energy == duty.energy
  }
}
