import ./curve { Curve, Reading }
import ./duty { Cell }
import ./duty_table { duty_table }
import ./pipe { Pipeline }
import ./pump { Pump }
import ./samples { big_pump, pump_through, station_with }
import ./station { Station }

const high = 1

// Each gives 100 m³/h alone at the high level, and they give 118.6 together. The second is
// thriftier.
fn two_pumps() -> List<Row> {
  duty_table(station_with([big_pump(), Pump { ..big_pump(), efficiency: 0.7 }]))
}

fn picked(verdict: Verdict) -> List<Position> {
  verdict.pick().map(choice => choice.pumps.positions()) else []
}

test "the thriftiest combination that's enough is picked" {
  expect picked(advise(two_pumps(), high, 99_000)) == [1]
  expect picked(advise(two_pumps(), high, 101_000)) == [0, 1]
}

// With no loss in the main, like pumps don't hinder each other, and all use the same energy.
test "a tie goes to fewer pumps, in whatever order the rows come" {
  pumps = [big_pump(), big_pump(), big_pump()]
  var rows = duty_table(Station { ..station_with(pumps), main: Pipeline([]) })
  if each(false, true) { rows.reverse() }
  expect rows.all(row => row.cells[high] is :running(duty) and duty.energy == 54_500)
  expect [200_000, 200_001, 400_001].map(inflow => picked(advise(rows, high, inflow)).size)
    == [1, 2, 3]
}

// The measured pump draws 6 kW and the others an estimated 10.9, so either pair with it ties.
test "a tie between estimated rivals is settled as it is for the pick" {
  curve = Curve(big_pump().curve.readings.map(it => Reading { ..it, power: 6000 }))
  pumps = [Pump { ..big_pump(), curve }, big_pump(), big_pump()]
  var rows = duty_table(Station { ..station_with(pumps), main: Pipeline([]) })
  if each(false, true) { rows.reverse() }
  expect picked(advise(rows, high, 200_000)) == [0]
  expect estimated_rival(rows, high, 200_000) is some(rival)
    and rival.duty.energy == 42_250
    and rival.pumps.positions() == picked(advise(rows, high, 200_001))
}

// Every setting that's given has the same flow and energy.
fn tied_row(flags: [Bool], frequencies: [Int]) -> Row {
  tied = Cell.running(Duty { flow: 1000, head: 0, energy: 50_000, shares: [], slowest: none })
  cells = List.filled_by(
    21,
    i => List.filled(1, if frequencies.has(50 - i) { tied } else { :needs_data }),
  )
  Row { pumps: Combination.where_true(flags), cells: cells[0], slowed: cells[1..] }
}

test "a tie goes to fewer pumps before it goes to the higher frequency" {
  var rows: List<Row> = [
    tied_row([true, true], [50, 48]),
    tied_row([true], [30, 40]),
    tied_row([false, true], [35, 42]),
  ]
  if each(false, true) { rows.reverse() }
  expect advise(rows, 0, 1000) is :met(pick) and pick.pumps.positions() == [1] and pick.hertz == 42
  expect advise_without(1, rows, 0, 1000).pick()?.hertz == 40
}

test "if nothing is enough, the strongest is named but not recommended" {
  expect advise(two_pumps(), high, 119_000) is :short(some(most)) and most.flow / 100 == 1186
  expect advise([], high, 1000) is :short(none)
}

test "losing a pump leaves only the others" {
  expect picked(advise_without(1, two_pumps(), high, 99_000)) == [0]
  expect advise_without(1, two_pumps(), high, 101_000) is :short(some(_))
}

test "above its last reading, a pump is neither counted on nor written off" {
  rows = duty_table(station_with([pump_through([(0, 30), (90, 21)])]))
  expect advise(rows, high, each(50_000, 90_000)) is :met_at_least(enough) and enough.flow == 90_000
  expect advise(rows, high, 90_001) is :unknown(some(most))
    and most.flow == 90_000
    and most.is_at_least
}

test "a pump that's pushed back before its first reading is neither counted on nor written off" {
  rows = duty_table(station_with([pump_through([(110, 19), (250, 5)])]))
  expect advise(rows, high, 50_000) is :unknown(none)
}

fn named_at_least(verdict: Verdict) -> (List<Position>, Int)? {
  :met_at_least(enough) = verdict else return none
  (enough.pumps.positions(), enough.flow)
}

test "at-least flows go by the fewest pumps, then the greatest flow, and then the earlier row" {
  pumps = [10, 20, 20].map(flow => pump_through([(0, 30), (flow, 28)]))
  rows = duty_table(station_with(pumps))
  expect named_at_least(advise(rows, high, each(1000, 20_000))) == some(([1], 20_000))
  expect named_at_least(advise(rows.reversed(), high, 1000)) == some(([2], 20_000))
  expect named_at_least(advise(rows, high, 20_001)) == some(([1, 2], 40_000))
  expect named_at_least(advise(rows, high, 40_001)) == some(([0, 1, 2], 50_000))
  expect named_at_least(advise_without(1, rows, high, 1000)) == some(([2], 20_000))
  expect named_at_least(advise_without(1, rows, high, 20_001)) == some(([0, 2], 30_000))
}

// The weak pump can't lift even alone, so both rows with the other one give at least 40 m³/h.
test "an at-least flow doesn't bring along a pump that's shut out" {
  pumps = [pump_through([(0, 9), (100, 5)]), pump_through([(0, 30), (40, 26)])]
  rows = duty_table(station_with(pumps))
  expect rows[2].at_least(high) == 40_000
  expect named_at_least(advise(rows, high, 1000)) == some(([1], 40_000))
}

// Together they give at least 112.7 m³/h, and the big one gives 100 alone.
test "a setting that qualifies comes before a greater at-least flow" {
  rows = duty_table(station_with([pump_through([(0, 30), (40, 26)]), big_pump()]))
  expect picked(advise(rows, high, 99_000)) == [1]
  expect named_at_least(advise(rows, high, 101_000)) is some((pumps, _)) and pumps == [0, 1]
  expect pick_for(rows, high, 101_000) is none
  expect advise(rows, high, 113_000) is :unknown(some(most)) and most.pumps.positions() == [0, 1]
}

test "a tie for the most goes to a known flow, and then to the earlier row" {
  beyond = [[true, false], [false, true]].map(flags => Row {
    pumps: Combination.where_true(flags),
    cells: [:off_curve([], 1000)],
  })

  known = [[true, true, false], [false, true, true]].map(flags => tied_row(flags, [50]))
  expect advise(beyond, 0, 1001) is :unknown(some(most)) and most.pumps == beyond[0].pumps
  expect advise(each(beyond + known, known + beyond), 0, 1001)
    == :unknown(CellFlow { pumps: known[0].pumps, flow: 1000, is_at_least: false })
}

test "while a combination lacks data, the strongest that's known is named" {
  var station = station_with([big_pump(), big_pump(), big_pump()])
  station.slots[0].pump = none
  rows = duty_table(station)
  expect advise(rows, high, 119_000) is :unknown(some(most)) and most.pumps.positions() == [1, 2]
  expect advise_without(0, rows, high, 119_000) is :short(some(_))
}

test "a dearer choice may keep the main clean" {
  var station = station_with([big_pump(), big_pump()])
  station.min_speed = 100
  rows = duty_table(station)
  expect picked(advise(rows, high, 50_000)) == [0]
  expect cheapest_clean(rows, high, 50_000) is some(clean) and clean.pumps.positions() == [0, 1]
}
