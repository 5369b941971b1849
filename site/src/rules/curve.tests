fn sample() -> Curve {
  Curve([
    Reading { flow: 400, head: 1000 },
    Reading { flow: 100, head: 2000, power: 50 },
    Reading { flow: 300, head: 1600, power: 90 },
  ])
}

test "readings are sorted by flow, and joined by straight lines" {
  curve = sample()
  expect curve.head_at(100) == 2000
  expect curve.head_at(150) == 1900
  expect curve.head_at(300) == 1600
  expect curve.head_at(375) == 1150
  expect curve.head_at(400) == 1000
}

test "a curve covers the tested flows and no others" {
  expect [99, 100, 400, 401].map(flow => sample().covers(flow)) == [false, true, true, false]
}

test "power is known only between readings that have it" {
  curve = sample()
  expect curve.power_at(150) == 60
  expect curve.power_at(300) == 90
  expect curve.power_at(301) is none
}

test "power may fall, and a reading keeps its own between two that have none" {
  curve = Curve([
    Reading { flow: 0, head: 50, power: 90 },
    Reading { flow: 100, head: 40, power: 50 },
    Reading { flow: 200, head: 30 },
    Reading { flow: 300, head: 20, power: 70 },
    Reading { flow: 400, head: 10 },
  ])
  expect [0, 25, 100, 300].map(flow => curve.power_at(flow)) == [90, 80, 50, 70]
  expect curve.power_at(each(101, 200, 299, 301, 400)) is none
}

// 100 m³/h takes 5,450 W to lift by 20 m.
test "a power is used only if it's enough to lift the flow" {
  reading = Reading { flow: 100_000, head: 20_000_000, power: 5450 }
  expect reading.usable_power() == 5450
  expect Reading { ..reading, power: 5449 }.usable_power() is none
}

test "the line between two possible powers isn't used where it's impossible" {
  curve = Curve([
    Reading { flow: 0, head: 30_000_000, power: 500 },
    Reading { flow: 250_000, head: 5_000_000, power: 9000 },
  ])
  expect curve.power_at(100_000) is none
  expect curve.power_at(200_000) == 7300
}

test "readings that don't make a falling curve are refused" {
  first = Reading { flow: 100, head: 2000 }
  expect Curve([]) fails CurveError.too_few
  expect Curve([first]) fails CurveError.too_few
  expect Curve([first, Reading { flow: 100, head: 1500 }]) fails CurveError.same_flow(100)
  expect Curve([first, Reading { flow: 200, head: 2000 }]) fails CurveError.not_falling(100, 200)
  expect Curve([first, Reading { flow: 0, head: 1900 }]) fails CurveError.not_falling(0, 100)
}

test "at 40 Hz a reading has 0.8 of its flow, 0.64 of its head and 0.512 of its power" {
  expect sample().slowed(40)?.readings == [
    Reading { flow: 80, head: 1280, power: 26 },
    Reading { flow: 240, head: 1024, power: 47 },
    Reading { flow: 320, head: 640 },
  ]
}

// At 33 Hz the ends are at 6.6 and 13.2.
test "the closest readings that can be typed stay apart, and their ends are rounded inward" {
  curve = Curve([Reading { flow: 10, head: 1000 }, Reading { flow: 20, head: 0 }])
  expect curve.slowed(33)?.readings.map(it => it.flow) == [7, 13]
  expect curve.slowed(each(30..50)) is not none
}

test "slowing changes no reading from measured to estimated, or back" {
  power = each(5449, 5450)
  last = Reading { flow: 100_000, head: 20_000_000, power }
  slow = Curve([Reading { flow: 0, head: 30_000_000 }, last]).slowed(each(30..50))
  expect (slow?.last().usable_power() is none) == (power == 5449)
}
