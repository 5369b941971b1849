// Which pumps to run for an inflow, and what's left if one is lost. `level` is a column of the
// table, and `inflow` is in liters an hour.
import ./balance { balance }
import ./combination { Combination, Position }
import ./duty { Duty }
import ./duty_table { Row, duty_table }
import ./station { Level, Station }

pub data Choice { pumps: Combination, duty: Duty }

// If nothing is known to meet the inflow, the verdict has the strongest choice that is known. It's
// `unknown` if some combination has no answer, since that one might be enough.
pub type Verdict = met(Choice) | short(Choice?) | unknown(Choice?)

pub fn Verdict.pick(self) -> Choice? {
  if self is :met(choice) { choice } else { none }
}

pub fn advise(rows: [Row], level: Size, inflow: Int) -> Verdict {
  // What's recommended is a cell of the table, and meets the inflow.
  claim if result is :met(choice) {
    is_in_table(choice, rows, level) and choice.duty.flow >= inflow
  }

  // If any cell meets the inflow, something is recommended, and it uses no more energy.
  claim every row in rows {
    if row.cells.get(level) is some(:running(duty)) and duty.flow >= inflow {
      result is :met(choice) and choice.duty.energy <= duty.energy
    }
  }

  claim if result is :met(choice) {
    every row in rows { wins_any_tie(choice, row, level, inflow) }
  }

  // It says that nothing is enough just when every combination is known to fall short.
  claim (result is :short(_)) == every row in rows { falls_short(row, level, inflow) }

  // Without a pick, the choice that's named is in the table, and nothing there gives more.
  claim if result is :short(most) | :unknown(most) {
    (if most is some(choice) { is_in_table(choice, rows, level) })
      and every row in rows { gives_no_more(row, level, most) }
  }

  choices = rows.filter_map(row => choice_at(row, level))
  enough = choices.filter(choice => choice.duty.flow >= inflow)
  if enough.min_by(choice => (choice.duty.energy, choice.pumps.size())) is some(cheapest) {
    return :met(cheapest)
  }

  strongest = copy choices.max_by(choice => choice.duty.flow)
  if unanswered(rows, level) > 0 { :unknown(strongest) } else { :short(strongest) }
}

pub fn advise_without(lost: Position, rows: [Row], level: Size, inflow: Int) -> Verdict {
  // The fallback never counts on the pump that was lost.
  claim if result is :met(choice) {
    is_in_table(choice, rows, level) and choice.duty.flow >= inflow and not choice.pumps.has(lost)
  }

  claim every row in rows {
    if not row.pumps.has(lost)
        and row.cells.get(level) is some(:running(duty))
        and duty.flow >= inflow {
      result is :met(choice) and choice.duty.energy <= duty.energy
    }
  }

  claim if result is :met(choice) {
    every row in rows {
      row.pumps.has(lost) or wins_any_tie(choice, row, level, inflow)
    }
  }

  claim (result is :short(_))
    == every row in rows { row.pumps.has(lost) or falls_short(row, level, inflow) }

  claim if result is :short(most) | :unknown(most) {
    (if most is some(choice) {
      is_in_table(choice, rows, level) and not choice.pumps.has(lost)
    }) and every row in rows { row.pumps.has(lost) or gives_no_more(row, level, most) }
  }

  advise(rows.filter(row => not row.pumps.has(lost)), level, inflow)
}

pub fn pick_for(rows: [Row], level: Size, inflow: Int?) -> Combination? {
  // The table marks what the advice recommends, and nothing else.
  claim if inflow is some(flow) and advise(rows, level, flow) is :met(choice) {
    result == choice.pumps
  } else {
    result is none
  }

  advise(rows, level, try inflow).pick()?.pumps
}

// The most economical choice that also keeps solids moving in every pipe.
pub fn cheapest_clean(rows: [Row], level: Size, inflow: Int) -> Choice? {
  claim if result is some(choice) {
    is_in_table(choice, rows, level) and choice.duty.flow >= inflow and not choice.duty.settles()
  }

  claim every row in rows {
    if row.cells.get(level) is some(:running(duty)) and duty.flow >= inflow and not duty.settles() {
      result is some(choice) and choice.duty.energy <= duty.energy
    }
  }

  clean = rows.filter(row => row.cells.get(level) is some(:running(duty)) and not duty.settles())
  advise(clean, level, inflow).pick()
}

// The cheapest choice that's enough, but lost to a measured pick on energy that's only estimated.
pub fn estimated_rival(rows: [Row], level: Size, inflow: Int) -> Choice? {
  spec is_pick_measured = advise(rows, level, inflow) is :met(pick) and not pick.duty.is_estimate()
  claim if result is some(rival) {
    is_pick_measured
      and is_in_table(rival, rows, level)
      and rival.duty.flow >= inflow
      and rival.duty.is_estimate()
  }

  // A measured pick never beats an estimate without one being named, and that's the cheapest.
  claim every row in rows {
    if is_pick_measured
        and row.cells.get(level) is some(:running(duty))
        and duty.flow >= inflow
        and duty.is_estimate() {
      result is some(rival)
        and rival.duty.energy <= duty.energy
        and wins_any_tie(rival, row, level, inflow)
    }
  }

  pick = try advise(rows, level, inflow).pick()
  if pick.duty.is_estimate() { return none }
  estimated =
    rows.filter(row => row.cells.get(level) is some(:running(duty)) and duty.is_estimate())
  advise(estimated, level, inflow).pick()
}

// How many combinations the readings say nothing about.
pub fn unanswered(rows: [Row], level: Size) -> Int {
  rows.count(row => row.cells.get(level) is some(:off_curve(_) | :needs_data))
}

fn choice_at(row: Row, level: Size) -> Choice? {
  :running(duty) = try row.cells.get(level) else return none
  Choice { pumps: row.pumps, duty }
}

spec fn is_in_table(choice: Choice, rows: [Row], level: Size) -> Bool {
  any row in rows {
    row.pumps == choice.pumps
      and row.cells.get(level) is some(:running(duty))
      and identical(duty, choice.duty)
  }
}

// A cell that's beyond the readings, or lacks data, isn't known to fall short.
pub spec fn falls_short(row: Row, level: Size, inflow: Int) -> Bool {
  match row.cells.get(level) {
    some(:running(duty)) => duty.flow < inflow
    some(:off_curve(_) | :needs_data) => false
    some(:shut_out(_)) | none => true
  }
}

spec fn gives_no_more(row: Row, level: Size, most: Choice?) -> Bool {
  some(:running(duty)) = row.cells.get(level) else return true
  most is some(choice) and duty.flow <= choice.duty.flow
}

// A tie in energy goes to fewer pumps.
spec fn wins_any_tie(choice: Choice, rival: Row, level: Size, inflow: Int) -> Bool {
  some(:running(duty)) = rival.cells.get(level) else return true
  duty.flow < inflow
    or duty.energy != choice.duty.energy
    or choice.pumps.size() <= rival.pumps.size()
}

// From the station to the advice: an engineer who follows it runs only available pumps, and what
// they give together at that level keeps the wet well from rising.
pub proof fn advice_never_floods(station: Station, level: Size, inflow: Int) {
  require level < station.levels.size
  claim if advise(duty_table(station), level, inflow) is :met(choice) {
    keeps_up(station, choice.pumps, station.levels[level], inflow)
  }
}

// These pumps are all available, and together they give at least the inflow.
pub spec fn keeps_up(station: Station, running: Combination, level: Level, inflow: Int) -> Bool {
  running.is_part_of(station.available())
    and station.pumps_in(running) is some(pumps)
    and balance(pumps, station.system_at(level)) is :found(point)
    and point.flow >= inflow
}
