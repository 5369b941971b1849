import ./samples { big_pump, station_with }

test "a pump with no readings has its rows, and one that's unavailable has none" {
  var station = station_with([big_pump(), big_pump(), big_pump()])
  station.slots[1].is_available = false
  station.slots[2].pump = none
  expect duty_table(station).map(row => station.name_of(row.pumps)) == ["P1", "P3", "P1 + P3"]
}
