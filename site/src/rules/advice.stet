// Which pumps to run for an inflow, and what's left if one is lost. `level` is a column of the
// table, and `inflow` is in liters an hour.
import ./advice_spec {
  at_least_meets, falls_short, gives_no_more, has_no_better, is_first_greatest, is_in_table,
  is_leanest, is_no_worse, is_shown, offer, qualifies,
}
import ./combination { Combination, Position }
import ./duty { Duty }
import ./duty_table { Row }
import ./units { Hertz, full_speed }

// A setting, and what it does. Those of its pumps that have drives run at `hertz`.
pub data Choice { pumps: Combination, hertz: Hertz, duty: Duty }

// The flow that a cell shows at full speed. If the cell is beyond its readings, all that's known is
// that its pumps give at least this much.
pub data CellFlow { pumps: Combination, flow: Int, is_at_least: Bool }

// If no setting qualifies, it's `met_at_least` where an "at least" flow meets the inflow. Failing
// that, the verdict has the greatest flow of either kind. It's `unknown` if some combination is
// unanswered, since that one might be enough.
pub type Verdict = met(Choice) | met_at_least(CellFlow) | short(CellFlow?) | unknown(CellFlow?)

pub fn Verdict.pick(self) -> Choice? {
  if self is :met(choice) { choice } else { none }
}

pub fn advise(rows: [Row], level: Size, inflow: Int) -> Verdict {
  // What's recommended is a setting in the table, and qualifies.
  claim if result is :met(choice) {
    is_in_table(choice, rows, level) and qualifies(choice, inflow)
  }

  // If any setting qualifies, something is recommended, and none is better.
  claim every row in rows { has_no_better(row, level, inflow, result.pick()) }

  // Otherwise an "at least" flow is named, just when one meets the inflow. Nobody is told to run
  // more pumps than are known to be enough.
  claim if result is :met_at_least(enough) {
    enough.flow >= inflow and is_leanest(enough, rows, level, inflow)
  }

  claim if result is :short(_) | :unknown(_) {
    every row in rows { not at_least_meets(row, level, inflow) }
  }

  // It says that nothing is enough just when every combination is known to fall short.
  claim (result is :short(_)) == every row in rows { falls_short(row, level, inflow) }

  // Without a pick, the flow that's named is a 50 Hz cell's, and none of those shows more.
  claim if result is :short(most) | :unknown(most) {
    (if most is some(shown) { is_first_greatest(shown, rows, level) })
      and every row in rows { gives_no_more(row, level, most) }
  }

  // A shortfall is only ever worked out from a known flow.
  claim if result is :short(some(most)) { not most.is_at_least }

  if best_of(qualifying(rows, level, inflow)) is some(cheapest) { return :met(cheapest) }
  if leanest_at_least(rows, level, inflow) is some(enough) { return :met_at_least(enough) }

  most = greatest_flow(rows, level)
  if unanswered(rows, level) > 0 { :unknown(most) } else { :short(most) }
}

pub fn advise_without(lost: Position, rows: [Row], level: Size, inflow: Int) -> Verdict {
  // The fallback never counts on the pump that was lost.
  claim if result is :met(choice) {
    is_in_table(choice, rows, level) and qualifies(choice, inflow) and not choice.pumps.has(lost)
  }

  claim every row in rows {
    row.pumps.has(lost) or has_no_better(row, level, inflow, result.pick())
  }

  claim if result is :met_at_least(enough) {
    enough.flow >= inflow
      and is_leanest(enough, rows.filter(row => not row.pumps.has(lost)), level, inflow)
      and is_shown(enough, rows, level)
      and not enough.pumps.has(lost)
  }

  claim if result is :short(_) | :unknown(_) {
    every row in rows {
      row.pumps.has(lost) or not at_least_meets(row, level, inflow)
    }
  }

  claim (result is :short(_))
    == every row in rows { row.pumps.has(lost) or falls_short(row, level, inflow) }

  claim if result is :short(most) | :unknown(most) {
    (if most is some(shown) { is_shown(shown, rows, level) and not shown.pumps.has(lost) })
      and every row in rows { row.pumps.has(lost) or gives_no_more(row, level, most) }
  }

  advise(rows.filter(row => not row.pumps.has(lost)), level, inflow)
}

pub fn pick_for(rows: [Row], level: Size, inflow: Int?) -> Combination? {
  // The table marks what the advice recommends, and nothing else.
  claim if inflow is some(flow) and advise(rows, level, flow) is :met(choice) {
    result == choice.pumps
  } else {
    result is none
  }

  advise(rows, level, try inflow).pick()?.pumps
}

// What a cell adds to its 50 Hz figures: its cheapest qualifying setting, if that's a slower one.
pub fn added_setting(row: Row, level: Size, inflow: Int?) -> Choice? {
  claim if result is some(added) {
    inflow is some(flow)
      and added.hertz < 50
      and is_in_table(added, [row], level)
      and qualifies(added, flow)
      and has_no_better(row, level, flow, added)
  }

  claim if result is none and inflow is some(flow) {
    has_no_better(row, level, flow, offer(row, level, 50, flow))
  }

  if not row.has_drive() { return none }
  best = try advise([row], level, try inflow).pick()
  if best.hertz < full_speed { best } else { none }
}

// The most economical choice that also keeps solids moving in every pipe.
pub fn cheapest_clean(rows: [Row], level: Size, inflow: Int) -> Choice? {
  claim if result is some(choice) {
    is_in_table(choice, rows, level) and choice.duty.flow >= inflow and not choice.duty.settles()
  }

  claim every row in rows {
    every hertz: Hertz {
      if offer(row, level, hertz, inflow) is some(other) and not other.duty.settles() {
        result is some(choice) and is_no_worse(choice, other)
      }
    }
  }

  best_of(qualifying(rows, level, inflow).filter(choice => not choice.duty.settles()))
}

// The cheapest choice that qualifies, but lost to a measured pick on energy that's only estimated.
pub fn estimated_rival(rows: [Row], level: Size, inflow: Int) -> Choice? {
  spec is_pick_measured = advise(rows, level, inflow) is :met(pick) and not pick.duty.is_estimate()
  claim if result is some(rival) {
    is_pick_measured
      and is_in_table(rival, rows, level)
      and qualifies(rival, inflow)
      and rival.duty.is_estimate()
  }

  // A measured pick never beats an estimate without one being named, and that's the cheapest.
  claim every row in rows {
    every hertz: Hertz {
      if is_pick_measured
          and offer(row, level, hertz, inflow) is some(other)
          and other.duty.is_estimate() {
        result is some(rival) and is_no_worse(rival, other)
      }
    }
  }

  pick = try advise(rows, level, inflow).pick()
  if pick.duty.is_estimate() { return none }
  best_of(qualifying(rows, level, inflow).filter(choice => choice.duty.is_estimate()))
}

// What a slowed pick is compared with: the cheapest cell that's enough at full speed.
pub fn baseline(rows: [Row], level: Size, inflow: Int) -> Choice? {
  // There's only a saving for a slowed pick, and it's never a loss.
  claim if result is some(cell) {
    is_in_table(cell, rows, level)
      and cell.hertz == 50
      and cell.duty.flow >= inflow
      and advise(rows, level, inflow) is :met(pick)
      and pick.hertz < 50
      and pick.duty.energy <= cell.duty.energy
  }

  // Nor is it flattered by a dear comparison.
  claim every row in rows {
    if advise(rows, level, inflow) is :met(pick)
        and pick.hertz < 50
        and offer(row, level, 50, inflow) is some(other) {
      result is some(cell) and is_no_worse(cell, other)
    }
  }

  pick = try advise(rows, level, inflow).pick()
  if pick.hertz == full_speed { return none }
  best_of(qualifying(rows, level, inflow).filter(choice => choice.hertz == full_speed))
}

// How many combinations have a flow at full speed that isn't known, since they lack data or are
// beyond their readings. That includes those with an "at least" flow, which may really give more.
pub fn unanswered(rows: [Row], level: Size) -> Int { rows.count(row => is_unanswered(row, level)) }

// Whether one of those qualifies at a lower frequency, and so has a part in the advice after all.
pub fn is_answered_slowed(rows: [Row], level: Size, inflow: Int) -> Bool {
  rows.any(row => is_unanswered(row, level) and added_setting(row, level, inflow) is not none)
}

fn is_unanswered(row: Row, level: Size) -> Bool {
  row.cells.get(level) is some(:off_curve(_, _) | :needs_data)
}

fn best_of(choices: [Choice]) -> Choice? {
  claim if result is some(best) {
    any choice in choices { identical(choice, best) }
  }

  claim every other in choices { result is some(best) and is_no_worse(best, other) }

  choices.min_by(choice => (choice.duty.energy, choice.pumps.size(), -choice.hertz))
}

// Of the "at least" flows that meet the inflow, the one with the fewest pumps, and then the
// greatest.
fn leanest_at_least(rows: [Row], level: Size, inflow: Int) -> CellFlow? {
  claim match result {
    some(enough) => enough.flow >= inflow and is_leanest(enough, rows, level, inflow)
    none => every row in rows { not at_least_meets(row, level, inflow) }
  }

  var leanest: CellFlow? = none
  for row in rows {
    flow = row.at_least(level) else continue
    if flow < inflow { continue }
    if leanest is some(it) and (it.pumps.size(), -it.flow) <= (row.pumps.size(), -flow) { continue }
    leanest = CellFlow { pumps: row.pumps, flow, is_at_least: true }
  }

  leanest
}

fn greatest_flow(rows: [Row], level: Size) -> CellFlow? {
  claim match result {
    some(shown) => is_first_greatest(shown, rows, level)
    none => every row in rows { gives_no_more(row, level, none) }
  }

  var greatest: CellFlow? = none
  for row in rows {
    shown = flow_at(row, level) else continue
    if greatest is some(earlier) and earlier.rank() >= shown.rank() { continue }
    greatest = shown
  }

  greatest
}

// A known flow outranks an "at least" flow that's as great.
fn CellFlow.rank(self) -> (Int, Bool) { (@flow, not @is_at_least) }

fn flow_at(row: Row, level: Size) -> CellFlow? {
  match try row.cells.get(level) {
    :running(duty) => CellFlow { pumps: row.pumps, flow: duty.flow, is_at_least: false }
    else => CellFlow { pumps: row.pumps, flow: try row.at_least(level), is_at_least: true }
  }
}

fn qualifying(rows: [Row], level: Size, inflow: Int) -> List<Choice> {
  claim every choice in result {
    is_in_table(choice, rows, level) and qualifies(choice, inflow)
  }

  claim every row in rows {
    every hertz: Hertz {
      if offer(row, level, hertz, inflow) is some(wanted) {
        any choice in result { identical(choice, wanted) }
      }
    }
  }

  var found = List<Choice>()
  for row in rows {
    for hertz in row.lowest_hertz()..=full_speed {
      choice = choice_at(row, level, hertz) else continue
      if choice.duty.flow < inflow or (hertz < full_speed and choice.duty.settles()) { continue }
      found.push(choice)
    }
  }

  found
}

fn choice_at(row: Row, level: Size, hertz: Hertz) -> Choice? {
  :running(duty) = try row.cell_at(level, hertz) else return none
  Choice { pumps: row.pumps, hertz, duty }
}
