import ./samples { pump_through }

test "a joint curve spans only the heads at which every pump was tested" {
  trace = joint_trace([pump_through([(50, 25), (250, 5)]), pump_through([(20, 20), (120, 10)])])
  expect trace.first() == Spot { flow: 320_000, head: 10_000_000 }
  expect trace.last() == Spot { flow: 120_000, head: 20_000_000 }
}

test "pumps that were tested at no common head have no joint curve" {
  expect joint_trace([pump_through([(50, 25), (90, 21)]), pump_through([(20, 20), (120, 10)])])
    .is_empty()
}
