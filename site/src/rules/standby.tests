import ./duty_table { duty_table }
import ./samples { big_pump, pump_through, station_with }

// At the high level one pump gives 100 m³/h, and two give 118.6.
fn coverage_of(station: Station, inflow: Int) -> Coverage? {
  standby_for(station, duty_table(station), 1, inflow)?.coverage
}

test "an inflow is covered while any two of three pumps are enough" {
  station = station_with([big_pump(), big_pump(), big_pump()])
  expect coverage_of(station, 118_000) == :covered
  expect coverage_of(station, 119_000) == :uncovered
}

test "a standby pump that lacks data leaves it uncertain, and one that's off leaves it uncovered" {
  var station = station_with([big_pump(), big_pump(), big_pump()])
  standby = each(0..3)
  station.slots[standby].pump = none
  expect coverage_of(station, 99_000) == :covered
  expect coverage_of(station, 118_000) == :uncertain
  station.slots[standby].is_available = false
  expect coverage_of(station, 118_000) == :uncovered
}

test "one loss that's known to fall short outweighs any that are in doubt" {
  var station = station_with([big_pump(), big_pump()])
  station.slots[each(0, 1)].pump = none
  expect coverage_of(station, 101_000) == :uncovered
}

test "a standby pump that's past its last reading covers that reading's flow, and no more" {
  station = station_with([big_pump(), pump_through([(0, 30), (90, 21)])])
  expect coverage_of(station, 90_000) == :covered
  expect coverage_of(station, 90_001) == :uncertain
}

test "a lone pump is never covered, and with none there's nothing to test" {
  expect coverage_of(station_with([big_pump()]), 1000) == :uncovered
  expect coverage_of(station_with([]), 1000) is none
}
