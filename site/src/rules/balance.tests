import ./samples { big_pump, line_losing, pump_through }

// The main needs the lift, and 10 m more at 100 m³/h.
fn system_lifting(meters: Int) -> System {
  System { lift: meters * 1_000_000, main: line_losing(10.0) }
}

fn solved(pumps: [Pump], lift: Int) -> Text {
  :found(point) = balance(pumps, system_lifting(lift)) else return "off curve"
  flows = point.flows.map(flow => units.cubic_meters(flow).to_fixed(1))
  "{flows.join(" + ")} at {units.meters(point.head).to_fixed(2)} m"
}

// 30 - Q/10 = 10 + Q²/1000
test "one pump meets the pipes where the two heads are equal" {
  expect solved([big_pump()], 10) == "100.0 at 20.00 m"
}

// 30 - Q/20 = 10 + Q²/1000, so Q is 118.6, and not twice 100.
test "two pumps share one pressure" {
  expect solved([big_pump(), big_pump()], 10) == "59.3 + 59.3 at 24.07 m"
}

// Q = (300 - 10H) + (125 - 5H) and H = 10 + Q²/1000, so Q is 106.1.
test "unlike pumps take unlike shares" {
  expect solved([big_pump(), pump_through([(0, 25), (100, 5)])], 10) == "87.4 + 18.7 at 21.26 m"
}

test "a weak pump is shut out by a strong one" {
  expect solved([big_pump(), pump_through([(0, 15), (100, 5)])], 10) == "100.0 + 0.0 at 20.00 m"
}

test "nothing flows if the lift is too high" { expect solved([big_pump()], 35) == "0.0 at 35.00 m" }

// 30 - Q/10 = -30 + Q²/1000
test "the discharge may be below the wet well" {
  expect solved([big_pump()], -30) == "200.0 at 10.00 m"
}

test "there's no answer beyond either end of the readings" {
  stops_early = pump_through([(0, 30), (90, 21)])
  starts_late = pump_through([(80, 22), (250, 5)])
  system = system_lifting(10)
  expect balance([stops_early], system) == :off_curve([Overrun { pump: 0, end: :last }], 90_000)
  expect solved([big_pump(), stops_early], 10) == "59.3 + 59.3 at 24.07 m"
  expect solved([starts_late], 10) == "100.0 at 20.00 m"
  expect balance([big_pump(), starts_late], system)
    == :off_curve([Overrun { pump: 1, end: :first }], none)
}

fn at_least(pumps: [Pump]) -> Int? {
  :off_curve(_, flow) = balance(pumps, system_lifting(10)) else panic("this should be off curve")
  try flow
}

// Its readings stop at 40 m³/h and 26 m.
fn barely_tested() -> Pump { pump_through([(0, 30), (40, 26)]) }

// 80 m³/h needs only 16.4 m.
test "pumps that are all past their last readings give at least those flows" {
  expect at_least([barely_tested(), barely_tested()]) == 80_000
}

// Q = 40 + (300 - 10H) and H = 10 + Q²/1000, so Q is 112.788. The big pump gives 100 alone.
test "a pump that's within its readings adds only what it gives against the shared head" {
  expect at_least([barely_tested(), big_pump()]) is some(112_787 | 112_788)
}

// Their 220 m³/h would need 58.4 m. Q = 40 + 2(300 - 10H) is 125.416, at 25.73 m.
test "last readings aren't added up if the main can't take their sum" {
  stops_early = pump_through([(0, 30), (90, 21)])
  expect at_least([barely_tested(), stops_early, stops_early]) is some(125_414..=125_416)
}

test "nothing is promised while a pump may be pushed back before its first reading" {
  expect at_least([barely_tested(), pump_through([(50, 15), (100, 5)])]) is none
}

test "a pump that's shut out adds nothing" {
  expect at_least([barely_tested(), pump_through([(0, 11), (100, 5)])]) == 40_000
}

type Count = Int where 1 <= it <= max_pumps
type LowLift = Int where 0 <= it <= 29

// With n pumps that each lose 2 m at 100 m³/h, 30 - Q/10n - 2(Q/100n)² = lift + Q²/1000.
test "like pumps agree with the quadratic formula" (count: Count, lift: LowLift) {
  n = F64(count)
  (a, b, c) = (0.001 + 0.0002 / (n * n), 0.1 / n, F64(lift - 30))
  expected = (-b + (b * b - 4.0 * a * c).sqrt()) / (2.0 * a)
  pumps = List.filled(count, Pump { ..big_pump(), branch: line_losing(2.0) })
  expect balance(pumps, system_lifting(lift)) is :found(point)
    and (units.cubic_meters(point.flow) - expected).abs() < 0.01
}
