import ./samples { big_pump, line_losing, pump_through, station_with }

fn all_running(station: Station, level: Size = 1) -> Cell {
  cell_for(station, station.available(), station.levels[level])
}

fn duty_of(station: Station, level: Size = 1) -> Duty {
  :running(duty) = all_running(station, level: level) else panic("the pumps should run")
  duty
}

// Lifting a cubic meter by 20 m takes 196.2 kJ, which is 0.0545 kWh, or twice that at 50%.
test "energy per cubic meter follows from the head and the efficiency" {
  expect duty_of(station_with([big_pump()])).energy == 109_000
  expect duty_of(station_with([big_pump(), big_pump()])).energy / 100 == 1311  // At 24.07 m.
}

// 100 m³/h in 200 mm is 0.884 m/s.
test "sewage settles below the least speed, and not at it" {
  station = station_with([big_pump()])
  expect not duty_of(Station { ..station, min_speed: 88 }).settles()
  expect duty_of(Station { ..station, min_speed: 89 }).settles()
  expect duty_of(station, level: 0).settles()
}

// Together they give 116.2 m³/h.
test "a branch can be too slow while the main is fast enough" {
  pump = Pump { ..big_pump(), branch: line_losing(2.0) }
  station = station_with([pump, pump])
  duty = duty_of(station)
  expect duty.speeds(station).map(speed => speed.cm_a_second) == [102, 51, 51]
  expect duty.settles()
}

test "a pump in trouble is known by its position in the station" {
  var station = station_with([big_pump(), big_pump(), pump_through([(0, 15), (100, 5)])])
  station.slots[0].is_available = false
  expect all_running(station) == :shut_out([2])
  station.slots[2].pump = pump_through([(10, 15), (100, 5)])
  expect all_running(station) == :off_curve([Overrun { pump: 2, end: :first }], none)
  station.slots[2].pump = none
  expect all_running(station) == :needs_data
}
