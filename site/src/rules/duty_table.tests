import ./samples { big_pump, station_with }

test "a pump with no readings has its rows, and one that's unavailable has none" {
  var station = station_with([big_pump(), big_pump(), big_pump()])
  station.slots[1].is_available = false
  station.slots[2].pump = none
  expect duty_table(station).map(row => station.name_of(row.pumps)) == ["P1", "P3", "P1 + P3"]
}

test "a row goes down to the highest of its drives' lowest frequencies" {
  var station = station_with([big_pump(), big_pump(), big_pump()])
  station.slots[0].lowest_hertz = 30
  station.slots[1].lowest_hertz = 45
  rows = duty_table(station)
  expect rows.map(row => row.lowest_hertz()) == [30, 45, 50, 45, 30, 45, 45]
  expect rows[3].cell_at(1, 45) is some(:running(_)) and rows[3].cell_at(1, 44) is none
}

// 19.2 - 0.08Q = 10 + Q²/1000, so Q is 63.9. The other pump holds 20 m, which shuts this one out.
test "only a pump with a drive is slowed" {
  var station = station_with([big_pump(), big_pump()])
  station.slots[0].lowest_hertz = 30
  rows = duty_table(station)
  expect rows[0].cell_at(1, 40) is some(:running(duty)) and duty.flow / 100 == 639
  expect rows[2].cell_at(1, 40) is some(:shut_out([0]))
}
