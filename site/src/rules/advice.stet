// Which pumps to run for an inflow, and what's left if one is lost. `level` is a column of the
// table, and `inflow` is in liters an hour.
import ./balance { Point, balance, could_be, least_flow_holds }
import ./combination { Combination, Position }
import ./duty { Duty, cell_for }
import ./duty_table { Row, duty_table }
import ./station { Level, Station }
import ./units { Hertz, full_speed }

// A setting, and what it does. Those of its pumps that have drives run at `hertz`.
pub data Choice { pumps: Combination, hertz: Hertz, duty: Duty }

// Pumps that are beyond their readings at full speed, and the flow that they give at least.
pub data Minimum { pumps: Combination, flow: Int }

// The flow that a cell shows at full speed, which is either known or a minimum.
pub data Figure { pumps: Combination, flow: Int, is_minimum: Bool }

// If no setting qualifies, it's `assured` where a minimum meets the inflow. Failing that, the
// verdict has the greatest figure at full speed. It's `unknown` if some combination has no answer
// there, since that one might be enough.
pub type Verdict = met(Choice) | assured(Minimum) | short(Figure?) | unknown(Figure?)

pub fn Verdict.pick(self) -> Choice? {
  if self is :met(choice) { choice } else { none }
}

pub fn advise(rows: [Row], level: Size, inflow: Int) -> Verdict {
  // What's recommended is a setting in the table, and qualifies.
  claim if result is :met(choice) {
    is_in_table(choice, rows, level) and qualifies(choice, inflow)
  }

  // If any setting qualifies, something is recommended, and none is better.
  claim every row in rows { has_no_better(row, level, inflow, result.pick()) }

  // Otherwise a minimum is named, just when one meets the inflow.
  claim if result is :assured(minimum) {
    minimum.flow >= inflow and is_leanest(minimum, rows, level, inflow)
  }

  // Nobody is told to run more pumps than are known to be enough.
  claim if result is :assured(minimum) {
    every row in rows { not does_with_fewer(row, level, inflow, minimum) }
  }

  claim if result is :short(_) | :unknown(_) {
    every row in rows { not is_assured(row, level, inflow) }
  }

  // It says that nothing is enough just when every combination is known to fall short.
  claim (result is :short(_)) == every row in rows { falls_short(row, level, inflow) }

  // Without a pick, the figure that's named is a 50 Hz cell's, and none of those shows more.
  claim if result is :short(most) | :unknown(most) {
    (if most is some(figure) { is_first_greatest(figure, rows, level) })
      and every row in rows { gives_no_more(row, level, most) }
  }

  // A shortfall is only ever worked out from a known flow.
  claim if result is :short(some(most)) { not most.is_minimum }

  if best_of(qualifying(rows, level, inflow)) is some(cheapest) { return :met(cheapest) }
  if leanest_minimum(rows, level, inflow) is some(minimum) { return :assured(minimum) }

  most = greatest_figure(rows, level)
  if unanswered(rows, level) > 0 { :unknown(most) } else { :short(most) }
}

pub fn advise_without(lost: Position, rows: [Row], level: Size, inflow: Int) -> Verdict {
  // The fallback never counts on the pump that was lost.
  claim if result is :met(choice) {
    is_in_table(choice, rows, level) and qualifies(choice, inflow) and not choice.pumps.has(lost)
  }

  claim every row in rows {
    row.pumps.has(lost) or has_no_better(row, level, inflow, result.pick())
  }

  claim if result is :assured(minimum) {
    minimum.flow >= inflow
      and is_leanest(minimum, rows.filter(row => not row.pumps.has(lost)), level, inflow)
      and is_listed(minimum, rows, level)
      and not minimum.pumps.has(lost)
  }

  claim if result is :assured(minimum) {
    every row in rows {
      row.pumps.has(lost) or not does_with_fewer(row, level, inflow, minimum)
    }
  }

  claim if result is :short(_) | :unknown(_) {
    every row in rows { row.pumps.has(lost) or not is_assured(row, level, inflow) }
  }

  claim (result is :short(_))
    == every row in rows { row.pumps.has(lost) or falls_short(row, level, inflow) }

  claim if result is :short(most) | :unknown(most) {
    (if most is some(figure) {
      any row in rows { shows(row, level, figure) } and not figure.pumps.has(lost)
    }) and every row in rows { row.pumps.has(lost) or gives_no_more(row, level, most) }
  }

  advise(rows.filter(row => not row.pumps.has(lost)), level, inflow)
}

pub fn pick_for(rows: [Row], level: Size, inflow: Int?) -> Combination? {
  // The table marks what the advice recommends, and nothing else.
  claim if inflow is some(flow) and advise(rows, level, flow) is :met(choice) {
    result == choice.pumps
  } else {
    result is none
  }

  advise(rows, level, try inflow).pick()?.pumps
}

// What a cell adds to its 50 Hz figures: its cheapest qualifying setting, if that's a slower one.
pub fn added_setting(row: Row, level: Size, inflow: Int?) -> Choice? {
  claim if result is some(added) {
    inflow is some(flow)
      and added.hertz < 50
      and is_in_table(added, [row], level)
      and qualifies(added, flow)
      and has_no_better(row, level, flow, added)
  }

  claim if result is none and inflow is some(flow) {
    has_no_better(row, level, flow, offer(row, level, 50, flow))
  }

  if row.slowed.is_empty() { return none }
  best = try advise([row], level, try inflow).pick()
  if best.hertz < full_speed { best } else { none }
}

// The most economical choice that also keeps solids moving in every pipe.
pub fn cheapest_clean(rows: [Row], level: Size, inflow: Int) -> Choice? {
  claim if result is some(choice) {
    is_in_table(choice, rows, level) and choice.duty.flow >= inflow and not choice.duty.settles()
  }

  claim every row in rows {
    every hertz: Hertz {
      if offer(row, level, hertz, inflow) is some(other) and not other.duty.settles() {
        result is some(choice) and is_no_worse(choice, other)
      }
    }
  }

  best_of(qualifying(rows, level, inflow).filter(choice => not choice.duty.settles()))
}

// The cheapest choice that qualifies, but lost to a measured pick on energy that's only estimated.
pub fn estimated_rival(rows: [Row], level: Size, inflow: Int) -> Choice? {
  spec is_pick_measured = advise(rows, level, inflow) is :met(pick) and not pick.duty.is_estimate()
  claim if result is some(rival) {
    is_pick_measured
      and is_in_table(rival, rows, level)
      and qualifies(rival, inflow)
      and rival.duty.is_estimate()
  }

  // A measured pick never beats an estimate without one being named, and that's the cheapest.
  claim every row in rows {
    every hertz: Hertz {
      if is_pick_measured
          and offer(row, level, hertz, inflow) is some(other)
          and other.duty.is_estimate() {
        result is some(rival) and is_no_worse(rival, other)
      }
    }
  }

  pick = try advise(rows, level, inflow).pick()
  if pick.duty.is_estimate() { return none }
  best_of(qualifying(rows, level, inflow).filter(choice => choice.duty.is_estimate()))
}

// What a slowed pick is compared with: the cheapest cell that's enough at full speed.
pub fn baseline(rows: [Row], level: Size, inflow: Int) -> Choice? {
  // There's only a saving for a slowed pick, and it's never a loss.
  claim if result is some(cell) {
    is_in_table(cell, rows, level)
      and cell.hertz == 50
      and cell.duty.flow >= inflow
      and advise(rows, level, inflow) is :met(pick)
      and pick.hertz < 50
      and pick.duty.energy <= cell.duty.energy
  }

  // Nor is it flattered by a dear comparison.
  claim every row in rows {
    if advise(rows, level, inflow) is :met(pick)
        and pick.hertz < 50
        and offer(row, level, 50, inflow) is some(other) {
      result is some(cell) and is_no_worse(cell, other)
    }
  }

  pick = try advise(rows, level, inflow).pick()
  if pick.hertz == full_speed { return none }
  best_of(qualifying(rows, level, inflow).filter(choice => choice.hertz == full_speed))
}

// How many combinations the readings say nothing about at full speed.
pub fn unanswered(rows: [Row], level: Size) -> Int {
  rows.count(row => row.cells.get(level) is some(:off_curve(_, _) | :needs_data))
}

fn best_of(choices: [Choice]) -> Choice? {
  claim if result is some(best) {
    any choice in choices { identical(choice, best) }
  }

  claim every other in choices { result is some(best) and is_no_worse(best, other) }

  choices.min_by(choice => (choice.duty.energy, choice.pumps.size(), -choice.hertz))
}

// Of the minimums that meet the inflow, the one with the fewest pumps, and then the greatest.
fn leanest_minimum(rows: [Row], level: Size, inflow: Int) -> Minimum? {
  claim match result {
    some(minimum) => minimum.flow >= inflow and is_leanest(minimum, rows, level, inflow)
    none => every row in rows { not is_assured(row, level, inflow) }
  }

  var leanest: Minimum? = none
  for row in rows {
    flow = row.at_least(level) else continue
    if flow < inflow { continue }
    if leanest is some(it) and (it.pumps.size(), -it.flow) <= (row.pumps.size(), -flow) { continue }
    leanest = Minimum { pumps: row.pumps, flow }
  }

  leanest
}

fn greatest_figure(rows: [Row], level: Size) -> Figure? {
  claim match result {
    some(figure) => is_first_greatest(figure, rows, level)
    none => every row in rows { gives_no_more(row, level, none) }
  }

  var greatest: Figure? = none
  for row in rows {
    figure = figure_at(row, level) else continue
    if greatest is some(earlier) and earlier.rank() >= figure.rank() { continue }
    greatest = figure
  }

  greatest
}

// A known flow outranks an equal minimum.
fn Figure.rank(self) -> (Int, Bool) { (@flow, not @is_minimum) }

fn figure_at(row: Row, level: Size) -> Figure? {
  match try row.cells.get(level) {
    :running(duty) => Figure { pumps: row.pumps, flow: duty.flow, is_minimum: false }
    else => Figure { pumps: row.pumps, flow: try row.at_least(level), is_minimum: true }
  }
}

fn qualifying(rows: [Row], level: Size, inflow: Int) -> List<Choice> {
  claim every choice in result {
    is_in_table(choice, rows, level) and qualifies(choice, inflow)
  }

  claim every row in rows {
    every hertz: Hertz {
      if offer(row, level, hertz, inflow) is some(wanted) {
        any choice in result { identical(choice, wanted) }
      }
    }
  }

  var found = List<Choice>()
  for row in rows {
    for hertz in row.lowest_hertz()..=full_speed {
      choice = choice_at(row, level, hertz) else continue
      if choice.duty.flow < inflow or (hertz < full_speed and choice.duty.settles()) { continue }
      found.push(choice)
    }
  }

  found
}

fn choice_at(row: Row, level: Size, hertz: Hertz) -> Choice? {
  :running(duty) = try row.cell_at(level, hertz) else return none
  Choice { pumps: row.pumps, hertz, duty }
}

pub spec fn is_in_table(choice: Choice, rows: [Row], level: Size) -> Bool {
  any row in rows {
    row.pumps == choice.pumps
      and row.cell_at(level, choice.hertz) is some(:running(duty))
      and identical(duty, choice.duty)
  }
}

pub spec fn is_listed(minimum: Minimum, rows: [Row], level: Size) -> Bool {
  any row in rows {
    row.pumps == minimum.pumps and row.at_least(level) == minimum.flow
  }
}

// It's the figure of its own row. Any other that meets the inflow has more pumps, or as many and a
// lesser figure, or else ties with it and comes later.
spec fn is_leanest(minimum: Minimum, rows: [Row], level: Size, inflow: Int) -> Bool {
  any at, row in rows {
    row.pumps == minimum.pumps and row.at_least(level) == minimum.flow and every i, other in rows {
      if other.at_least(level) is some(flow) and flow >= inflow {
        if other.pumps.size() != row.pumps.size() {
          other.pumps.size() > row.pumps.size()
        } else {
          flow < minimum.flow or (flow == minimum.flow and at <= i)
        }
      }
    }
  }
}

spec fn does_with_fewer(row: Row, level: Size, inflow: Int, minimum: Minimum) -> Bool {
  row.pumps.size() < minimum.pumps.size() and is_assured(row, level, inflow)
}

pub spec fn is_assured(row: Row, level: Size, inflow: Int) -> Bool {
  row.at_least(level) is some(flow) and flow >= inflow
}

// It meets the inflow, and only at 50 Hz may it settle.
pub spec fn qualifies(choice: Choice, inflow: Int) -> Bool {
  choice.duty.flow >= inflow and (choice.hertz == 50 or not choice.duty.settles())
}

// The row's setting at this frequency, if it has figures and qualifies.
pub spec fn offer(row: Row, level: Size, hertz: Hertz, inflow: Int) -> Choice? {
  some(:running(duty)) = row.cell_at(level, hertz) else return none
  choice = Choice { pumps: row.pumps, hertz, duty }
  if qualifies(choice, inflow) { choice } else { none }
}

pub spec fn has_offer(row: Row, level: Size, inflow: Int) -> Bool {
  any hertz: Hertz { offer(row, level, hertz, inflow) is not none }
}

spec fn has_no_better(row: Row, level: Size, inflow: Int, pick: Choice?) -> Bool {
  every hertz: Hertz {
    if offer(row, level, hertz, inflow) is some(other) {
      pick is some(choice) and is_no_worse(choice, other)
    }
  }
}

// No setting qualifies, and the 50 Hz cell is known to fall short. One that's beyond the readings,
// or lacks data, isn't.
pub spec fn falls_short(row: Row, level: Size, inflow: Int) -> Bool {
  not has_offer(row, level, inflow) and match row.cells.get(level) {
    some(:running(duty)) => duty.flow < inflow
    some(:off_curve(_, _) | :needs_data) => false
    some(:shut_out(_)) | none => true
  }
}

spec fn shows(row: Row, level: Size, figure: Figure) -> Bool {
  row.pumps == figure.pumps and match row.cells.get(level) {
    some(:running(duty)) => duty.flow == figure.flow and not figure.is_minimum
    some(:off_curve(_, some(flow))) => flow == figure.flow and figure.is_minimum
    else => false
  }
}

// No row shows more. A tie goes to a known flow, and then to the earlier row.
spec fn is_first_greatest(most: Figure, rows: [Row], level: Size) -> Bool {
  any at, row in rows {
    shows(row, level, most) and every i, other in rows {
      match other.cells.get(level) {
        some(:running(duty)) =>
          duty.flow < most.flow or (duty.flow == most.flow and not most.is_minimum and at <= i)
        some(:off_curve(_, some(flow))) =>
          flow < most.flow or (flow == most.flow and (not most.is_minimum or at <= i))
        else => true
      }
    }
  }
}

spec fn gives_no_more(row: Row, level: Size, most: Figure?) -> Bool {
  match row.cells.get(level) {
    some(:running(duty)) => most is some(figure) and duty.flow <= figure.flow
    some(:off_curve(_, some(flow))) => most is some(figure) and flow <= figure.flow
    else => true
  }
}

// A tie in energy goes to fewer pumps, and then to the higher frequency.
spec fn is_no_worse(choice: Choice, other: Choice) -> Bool {
  if choice.duty.energy != other.duty.energy { return choice.duty.energy < other.duty.energy }
  if choice.pumps.size() != other.pumps.size() { return choice.pumps.size() < other.pumps.size() }
  choice.hertz >= other.hertz
}

// From the station to the advice: an engineer who follows it runs only available pumps, and what
// they give together at that level keeps the wet well from rising.
pub proof fn advice_never_floods(station: Station, level: Size, inflow: Int) {
  require level < station.levels.size
  claim if advise(duty_table(station), level, inflow) is :met(choice) {
    keeps_up(station, choice, station.levels[level], inflow)
  }

  if advise(duty_table(station), level, inflow) is :met(choice) {
    choice_is_real(station, level, choice)
  }
}

// What's in the table is a setting of available pumps, with that setting's own figures.
pub proof fn choice_is_real(station: Station, level: Size, choice: Choice) {
  require level < station.levels.size and is_in_table(choice, duty_table(station), level)
  claim choice.pumps.is_part_of(station.available())
    and station.is_setting(choice.pumps, choice.hertz)
  claim cell_for(station.at(choice.hertz), choice.pumps, station.levels[level]) is :running(duty)
    and identical(duty, choice.duty)
  claim keeps_up(station, choice, station.levels[level], choice.duty.flow)
}

// Its pumps are all available, and together at its frequency they give at least the inflow.
pub spec fn keeps_up(station: Station, choice: Choice, level: Level, inflow: Int) -> Bool {
  choice.pumps.is_part_of(station.available())
    and station.at(choice.hertz).pumps_in(choice.pumps) is some(pumps)
    and balance(pumps, station.system_at(level)) is :found(point)
    and point.flow >= inflow
}

// The same goes for pumps that are called enough beyond their readings, wherever they really work.
pub proof fn assurance_never_floods(station: Station, level: Size, inflow: Int, real: Point) {
  require level < station.levels.size
  claim if advise(duty_table(station), level, inflow) is :assured(minimum) {
    is_sure(station, minimum, station.levels[level], inflow, real)
  }

  if advise(duty_table(station), level, inflow) is :assured(minimum) {
    minimum_is_real(station, level, minimum, real)
  }
}

pub proof fn minimum_is_real(station: Station, level: Size, minimum: Minimum, real: Point) {
  require level < station.levels.size and is_listed(minimum, duty_table(station), level)
  claim is_sure(station, minimum, station.levels[level], minimum.flow, real)

  system = station.system_at(station.levels[level])
  if station.pumps_in(minimum.pumps) is some(pumps) and could_be(real, pumps, system) {
    least_flow_holds(pumps, system, real)
  }
}

// Its pumps are all available, and if they could work at this point, that meets the inflow.
pub spec fn is_sure(
  station: Station,
  minimum: Minimum,
  level: Level,
  inflow: Int,
  real: Point,
) -> Bool {
  minimum.pumps.is_part_of(station.available())
    and station.pumps_in(minimum.pumps) is some(pumps)
    and if could_be(real, pumps, station.system_at(level)) { real.flow >= inflow }
}
