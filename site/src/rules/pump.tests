import ./curve { Reading }
import ./samples { big_pump, line_losing, pump_through }

test "a pump's flow is read off its curve" { expect big_pump().nearest_flow(20_000_000) == 100_000 }

test "its own pipework takes part of the head" {
  pump = Pump { ..big_pump(), branch: line_losing(2.0) }
  expect units.cubic_meters(pump.nearest_flow(18_000_000)).to_fixed(2) == "100.00"
}

// Where a curve is almost level, many flows have one head, and the guess is far from the last.
test "the flow that's found is the last that holds the head, however poor the guess" (drop: u16) {
  curve = Curve([
    Reading { flow: 1000, head: 60_000 },
    Reading { flow: 40_000_000, head: 59_000 },
    Reading { flow: 40_000_010, head: 30_000 },
    Reading { flow: 50_000_000, head: 0 },
  ])
  pump = Pump { ..big_pump(), curve, branch: line_losing(each(0.0, 1e-9, 2.0)) }
  head = 60_500 - Int(drop)
  flow = pump.nearest_flow(head)
  expect flow == 1000 or pump.outlet_head(flow) >= head
  expect flow == 50_000_000 or pump.outlet_head(flow + 1) < head
}

test "a head just outside the readings passes an end" {
  pump = pump_through([(50, 20), (100, 10)])
  expect pump.end_passed(20_000_001) == :first
  expect pump.end_passed(20_000_000) is none
  expect pump.end_passed(10_000_000) is none
  expect pump.end_passed(9_999_999) == :last
}

test "a pump that was tested at no flow is known to give nothing above that head" {
  expect big_pump().end_passed(31_000_000) is none
  expect big_pump().nearest_flow(31_000_000) == 0
}

// 9,810 N/m³ × 100/3,600 m³/s × 20 m is 5,450 W, and the pump wastes half of what it draws.
test "power that wasn't measured is estimated from the efficiency" {
  power = big_pump().power(100_000)
  expect power.watts.to_fixed(0) == "10900" and power.is_estimate
}
