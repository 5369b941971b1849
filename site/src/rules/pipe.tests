const wide = Pipe { name: "Wide", length: 1000.0, diameter: 0.4, friction: 0.02, fittings: 5.0 }
const narrow = Pipe { name: "Narrow", length: 100.0, diameter: 0.2, friction: 0.03 }

fn loss_text(pipes: [Pipe], flow: TotalFlow) -> Text {
  units.meters(Pipeline(pipes).loss(flow)).to_fixed(3)
}

// 360 m³/h is 0.1 m³/s, which is 0.7958 m/s in the wide pipe and 3.1831 m/s in the narrow one.
test "loss follows Darcy-Weisbach" {
  expect wide.speed(360_000).to_fixed(4) == "0.7958"
  expect loss_text([wide], 360_000) == "1.775"  // (50 + 5) × 0.7958² / 19.62
  expect loss_text([wide], 720_000) == "7.101"
  expect loss_text([narrow], 360_000) == "7.746"  // 15 × 3.1831² / 19.62
}

test "a speed is rounded down to a whole cm/s" (flow: TotalFlow) {
  pipe = each(wide, narrow)
  whole = pipe.cm_a_second(flow)
  expect F64(whole) <= pipe.speed(flow) * 100.0 < F64(whole + 1)
}

test "the losses of pipes in a row add up" { expect loss_text([wide, narrow], 360_000) == "9.521" }

test "without pipes, nothing is lost" (flow: TotalFlow) { expect Pipeline([]).loss(flow) == 0 }

test "the worst pipe at the greatest flow doesn't overflow" {
  straw = Pipe { name: "Straw", length: 100_000.0, diameter: 0.025, friction: 0.2 }
  expect loss_text([straw], 900_000_000) == "1000000.000"
}
