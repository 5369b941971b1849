import ./samples { big_pump, line_losing, pump_through }

test "a pump's flow is read off its curve" { expect big_pump().nearest_flow(20_000_000) == 100_000 }

test "its own pipework takes part of the head" {
  pump = Pump { ..big_pump(), branch: line_losing(2.0) }
  expect units.cubic_meters(pump.nearest_flow(18_000_000)).to_fixed(2) == "100.00"
}

test "a head just outside the readings passes an end" {
  pump = pump_through([(50, 20), (100, 10)])
  expect pump.end_passed(20_000_001) == :first
  expect pump.end_passed(20_000_000) is none
  expect pump.end_passed(10_000_000) is none
  expect pump.end_passed(9_999_999) == :last
}

test "a pump that was tested at no flow is known to give nothing above that head" {
  expect big_pump().end_passed(31_000_000) is none
  expect big_pump().nearest_flow(31_000_000) == 0
}

// 9,810 N/m³ × 100/3,600 m³/s × 20 m is 5,450 W, and the pump wastes half of what it draws.
test "power that wasn't measured is estimated from the efficiency" {
  power = big_pump().power(100_000)
  expect power.watts.to_fixed(0) == "10900" and power.is_estimate
}
