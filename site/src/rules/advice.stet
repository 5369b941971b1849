// Which pumps to run for an inflow, and what's left if one is lost. `level` is a column of the
// table, and `inflow` is in liters an hour.
import ./advice_spec {
  falls_short, gives_no_more, has_no_better, is_assured, is_first_greatest, is_in_table, is_leanest,
  is_listed, is_no_worse, offer, qualifies, shows,
}
import ./combination { Combination, Position }
import ./duty { Duty }
import ./duty_table { Row }
import ./units { Hertz, full_speed }

// A setting, and what it does. Those of its pumps that have drives run at `hertz`.
pub data Choice { pumps: Combination, hertz: Hertz, duty: Duty }

// Pumps that are beyond their readings at full speed, and the flow that they give at least.
pub data Minimum { pumps: Combination, flow: Int }

// The flow that a cell shows at full speed, which is either known or a minimum.
pub data Figure { pumps: Combination, flow: Int, is_minimum: Bool }

// If no setting qualifies, it's `assured` where a minimum meets the inflow. Failing that, the
// verdict has the greatest figure at full speed. It's `unknown` if some combination has no answer
// there, since that one might be enough.
pub type Verdict = met(Choice) | assured(Minimum) | short(Figure?) | unknown(Figure?)

pub fn Verdict.pick(self) -> Choice? {
  if self is :met(choice) { choice } else { none }
}

pub fn advise(rows: [Row], level: Size, inflow: Int) -> Verdict {
  // What's recommended is a setting in the table, and qualifies.
  claim if result is :met(choice) {
    is_in_table(choice, rows, level) and qualifies(choice, inflow)
  }

  // If any setting qualifies, something is recommended, and none is better.
  claim every row in rows { has_no_better(row, level, inflow, result.pick()) }

  // Otherwise a minimum is named, just when one meets the inflow. Nobody is told to run more pumps
  // than are known to be enough.
  claim if result is :assured(minimum) {
    minimum.flow >= inflow and is_leanest(minimum, rows, level, inflow)
  }

  claim if result is :short(_) | :unknown(_) {
    every row in rows { not is_assured(row, level, inflow) }
  }

  // It says that nothing is enough just when every combination is known to fall short.
  claim (result is :short(_)) == every row in rows { falls_short(row, level, inflow) }

  // Without a pick, the figure that's named is a 50 Hz cell's, and none of those shows more.
  claim if result is :short(most) | :unknown(most) {
    (if most is some(figure) { is_first_greatest(figure, rows, level) })
      and every row in rows { gives_no_more(row, level, most) }
  }

  // A shortfall is only ever worked out from a known flow.
  claim if result is :short(some(most)) { not most.is_minimum }

  if best_of(qualifying(rows, level, inflow)) is some(cheapest) { return :met(cheapest) }
  if leanest_minimum(rows, level, inflow) is some(minimum) { return :assured(minimum) }

  most = greatest_figure(rows, level)
  if unanswered(rows, level) > 0 { :unknown(most) } else { :short(most) }
}

pub fn advise_without(lost: Position, rows: [Row], level: Size, inflow: Int) -> Verdict {
  // The fallback never counts on the pump that was lost.
  claim if result is :met(choice) {
    is_in_table(choice, rows, level) and qualifies(choice, inflow) and not choice.pumps.has(lost)
  }

  claim every row in rows {
    row.pumps.has(lost) or has_no_better(row, level, inflow, result.pick())
  }

  claim if result is :assured(minimum) {
    minimum.flow >= inflow
      and is_leanest(minimum, rows.filter(row => not row.pumps.has(lost)), level, inflow)
      and is_listed(minimum, rows, level)
      and not minimum.pumps.has(lost)
  }

  claim if result is :short(_) | :unknown(_) {
    every row in rows { row.pumps.has(lost) or not is_assured(row, level, inflow) }
  }

  claim (result is :short(_))
    == every row in rows { row.pumps.has(lost) or falls_short(row, level, inflow) }

  claim if result is :short(most) | :unknown(most) {
    (if most is some(figure) {
      any row in rows { shows(row, level, figure) } and not figure.pumps.has(lost)
    }) and every row in rows { row.pumps.has(lost) or gives_no_more(row, level, most) }
  }

  advise(rows.filter(row => not row.pumps.has(lost)), level, inflow)
}

pub fn pick_for(rows: [Row], level: Size, inflow: Int?) -> Combination? {
  // The table marks what the advice recommends, and nothing else.
  claim if inflow is some(flow) and advise(rows, level, flow) is :met(choice) {
    result == choice.pumps
  } else {
    result is none
  }

  advise(rows, level, try inflow).pick()?.pumps
}

// What a cell adds to its 50 Hz figures: its cheapest qualifying setting, if that's a slower one.
pub fn added_setting(row: Row, level: Size, inflow: Int?) -> Choice? {
  claim if result is some(added) {
    inflow is some(flow)
      and added.hertz < 50
      and is_in_table(added, [row], level)
      and qualifies(added, flow)
      and has_no_better(row, level, flow, added)
  }

  claim if result is none and inflow is some(flow) {
    has_no_better(row, level, flow, offer(row, level, 50, flow))
  }

  if row.slowed.is_empty() { return none }
  best = try advise([row], level, try inflow).pick()
  if best.hertz < full_speed { best } else { none }
}

// The most economical choice that also keeps solids moving in every pipe.
pub fn cheapest_clean(rows: [Row], level: Size, inflow: Int) -> Choice? {
  claim if result is some(choice) {
    is_in_table(choice, rows, level) and choice.duty.flow >= inflow and not choice.duty.settles()
  }

  claim every row in rows {
    every hertz: Hertz {
      if offer(row, level, hertz, inflow) is some(other) and not other.duty.settles() {
        result is some(choice) and is_no_worse(choice, other)
      }
    }
  }

  best_of(qualifying(rows, level, inflow).filter(choice => not choice.duty.settles()))
}

// The cheapest choice that qualifies, but lost to a measured pick on energy that's only estimated.
pub fn estimated_rival(rows: [Row], level: Size, inflow: Int) -> Choice? {
  spec is_pick_measured = advise(rows, level, inflow) is :met(pick) and not pick.duty.is_estimate()
  claim if result is some(rival) {
    is_pick_measured
      and is_in_table(rival, rows, level)
      and qualifies(rival, inflow)
      and rival.duty.is_estimate()
  }

  // A measured pick never beats an estimate without one being named, and that's the cheapest.
  claim every row in rows {
    every hertz: Hertz {
      if is_pick_measured
          and offer(row, level, hertz, inflow) is some(other)
          and other.duty.is_estimate() {
        result is some(rival) and is_no_worse(rival, other)
      }
    }
  }

  pick = try advise(rows, level, inflow).pick()
  if pick.duty.is_estimate() { return none }
  best_of(qualifying(rows, level, inflow).filter(choice => choice.duty.is_estimate()))
}

// What a slowed pick is compared with: the cheapest cell that's enough at full speed.
pub fn baseline(rows: [Row], level: Size, inflow: Int) -> Choice? {
  // There's only a saving for a slowed pick, and it's never a loss.
  claim if result is some(cell) {
    is_in_table(cell, rows, level)
      and cell.hertz == 50
      and cell.duty.flow >= inflow
      and advise(rows, level, inflow) is :met(pick)
      and pick.hertz < 50
      and pick.duty.energy <= cell.duty.energy
  }

  // Nor is it flattered by a dear comparison.
  claim every row in rows {
    if advise(rows, level, inflow) is :met(pick)
        and pick.hertz < 50
        and offer(row, level, 50, inflow) is some(other) {
      result is some(cell) and is_no_worse(cell, other)
    }
  }

  pick = try advise(rows, level, inflow).pick()
  if pick.hertz == full_speed { return none }
  best_of(qualifying(rows, level, inflow).filter(choice => choice.hertz == full_speed))
}

// How many combinations the readings say nothing about at full speed.
pub fn unanswered(rows: [Row], level: Size) -> Int {
  rows.count(row => row.cells.get(level) is some(:off_curve(_, _) | :needs_data))
}

fn best_of(choices: [Choice]) -> Choice? {
  claim if result is some(best) {
    any choice in choices { identical(choice, best) }
  }

  claim every other in choices { result is some(best) and is_no_worse(best, other) }

  choices.min_by(choice => (choice.duty.energy, choice.pumps.size(), -choice.hertz))
}

// Of the minimums that meet the inflow, the one with the fewest pumps, and then the greatest.
fn leanest_minimum(rows: [Row], level: Size, inflow: Int) -> Minimum? {
  claim match result {
    some(minimum) => minimum.flow >= inflow and is_leanest(minimum, rows, level, inflow)
    none => every row in rows { not is_assured(row, level, inflow) }
  }

  var leanest: Minimum? = none
  for row in rows {
    flow = row.at_least(level) else continue
    if flow < inflow { continue }
    if leanest is some(it) and (it.pumps.size(), -it.flow) <= (row.pumps.size(), -flow) { continue }
    leanest = Minimum { pumps: row.pumps, flow }
  }

  leanest
}

fn greatest_figure(rows: [Row], level: Size) -> Figure? {
  claim match result {
    some(figure) => is_first_greatest(figure, rows, level)
    none => every row in rows { gives_no_more(row, level, none) }
  }

  var greatest: Figure? = none
  for row in rows {
    figure = figure_at(row, level) else continue
    if greatest is some(earlier) and earlier.rank() >= figure.rank() { continue }
    greatest = figure
  }

  greatest
}

// A known flow outranks an equal minimum.
fn Figure.rank(self) -> (Int, Bool) { (@flow, not @is_minimum) }

fn figure_at(row: Row, level: Size) -> Figure? {
  match try row.cells.get(level) {
    :running(duty) => Figure { pumps: row.pumps, flow: duty.flow, is_minimum: false }
    else => Figure { pumps: row.pumps, flow: try row.at_least(level), is_minimum: true }
  }
}

fn qualifying(rows: [Row], level: Size, inflow: Int) -> List<Choice> {
  claim every choice in result {
    is_in_table(choice, rows, level) and qualifies(choice, inflow)
  }

  claim every row in rows {
    every hertz: Hertz {
      if offer(row, level, hertz, inflow) is some(wanted) {
        any choice in result { identical(choice, wanted) }
      }
    }
  }

  var found = List<Choice>()
  for row in rows {
    for hertz in row.lowest_hertz()..=full_speed {
      choice = choice_at(row, level, hertz) else continue
      if choice.duty.flow < inflow or (hertz < full_speed and choice.duty.settles()) { continue }
      found.push(choice)
    }
  }

  found
}

fn choice_at(row: Row, level: Size, hertz: Hertz) -> Choice? {
  :running(duty) = try row.cell_at(level, hertz) else return none
  Choice { pumps: row.pumps, hertz, duty }
}
