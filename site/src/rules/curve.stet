// A pump's curve is its test readings, joined by straight lines. It ends where they do.
import ./units { Flow, Head, Hertz, Watts, full_speed }

pub data Reading { flow: Flow, head: Head, power: Watts? = none }

// A power that's too low to lift this flow to this head, even with no loss, must be a slip.
pub fn Reading.usable_power(self) -> Watts? {
  claim if @power is some(typed) and is_possible(typed, @flow, @head) {
    result == typed
  } else {
    result is none
  }

  // In these units, the weight of sewage makes 109 watts for each 4e10 of flow times head.
  useful = (109 * Int(@flow) * @head).ceil_div(40_000_000_000)
  if (try @power) >= useful { @power } else { none }
}

pub type CurveError = too_few | same_flow(Flow) | not_falling(from: Flow, to: Flow)

// The head falls as the flow rises, so a pump has just one flow at each pressure.
pub type Curve { pub readonly readings: List<Reading> }
  claim @readings.size >= 2 and is_falling(@readings)

spec fn is_falling(readings: [Reading]) -> Bool {
  every j in 0..readings.size {
    every i in 0..j {
      readings[i].flow < readings[j].flow and readings[i].head > readings[j].head
    }
  }
}

// In whatever order they come, no two have the same flow, and more flow always has less head.
pub spec fn all_fall(readings: [Reading]) -> Bool {
  every reading in readings {
    readings.count(it => it.flow == reading.flow) == 1
      and every other in readings { other.flow <= reading.flow or other.head < reading.head }
  }
}

// The readings may come in any order.
pub fn Curve.new(typed: [Reading]) -> Curve fails CurveError {
  claim if succeeds { is_permutation(result.readings, typed) }

  // Readings are refused only if there are too few, or two of them don't make a falling line.
  claim succeeds == (typed.size >= 2 and all_fall(typed))

  readings = typed.sorted_by(reading => reading.flow)
  proof order_is_ignored(readings, typed)
  if readings.size < 2 { fail CurveError.too_few }
  for i in 1..readings.size {
    (left, right) = (readings[i - 1], readings[i])
    if left.flow == right.flow { fail CurveError.same_flow(left.flow) }
    if left.head <= right.head { fail CurveError.not_falling(left.flow, right.flow) }
  }

  proof sorted_readings_fall(readings)
  Curve { readings }
}

// Returns none if two readings would merge, which typed ones are too far apart to do.
pub fn Curve.slowed(self, hertz: Hertz) -> Curve? {
  claim if result is some(slow) { are_moved(slow.readings, @readings, hertz) }
  claim if are_apart(@readings) { result is not none }

  readings = List.filled_by(@readings.size, i => @readings[i].moved(hertz, i == 0))
  for i in 1..readings.size {
    (left, right) = (readings[i - 1], readings[i])
    if left.flow >= right.flow or left.head <= right.head { return none }
  }

  Curve { readings }
}

// No rounding flatters the pump, and the first flow goes up so that the curve isn't extended.
fn Reading.moved(self, hertz: Hertz, is_first: Bool) -> Reading {
  claim is_moved(result, self, hertz, is_first)

  flow = Int(@flow) * hertz
  Reading {
    flow: if is_first { flow.ceil_div(full_speed) } else { flow / full_speed },
    head: Int(@head) * hertz * hertz / (full_speed * full_speed),
    power: @moved_power(hertz),
  }
}

fn Reading.moved_power(self, hertz: Hertz) -> Watts? {
  watts: Int = try @usable_power()
  (watts * hertz * hertz * hertz).ceil_div(full_speed * full_speed * full_speed)
}

pub spec fn are_moved(slow: [Reading], tested: [Reading], hertz: Hertz) -> Bool {
  slow.size == tested.size and every i, it in slow { is_moved(it, tested[i], hertz, i == 0) }
}

// To within a unit, the flow goes with f/50, the head with its square and the power with its cube.
spec fn is_moved(slow: Reading, tested: Reading, hertz: Hertz, is_first: Bool) -> Bool {
  excess = slow.flow * 50 - tested.flow * hertz
  (if is_first { 0 <= excess < 50 } else { -50 < excess <= 0 })
    and -2500 < slow.head * 2500 - tested.head * hertz * hertz <= 0
    and match tested.usable_power() {
      some(watts) =>
        slow.power is some(less) and 0 <= less * 125_000 - watts * hertz * hertz * hertz < 125_000
      none => slow.power is none
    }
}

// They differ by at least the last digit that can be typed.
pub spec fn are_apart(readings: [Reading]) -> Bool {
  every i in 1..readings.size {
    readings[i].flow - readings[i - 1].flow >= 10
      and readings[i - 1].head - readings[i].head >= 1000
  }
}

pub fn Curve.first(self) -> Reading { @readings[0] }
pub fn Curve.last(self) -> Reading { @readings[@readings.size - 1] }

pub fn Curve.covers(self, flow: Int) -> Bool {
  claim result
    == (any below in @readings { below.flow <= flow }
      and any above in @readings { flow <= above.flow })

  @first().flow <= flow <= @last().flow
}

// Every caller has to prove that its flow was tested, so no code can extend a curve.
pub fn Curve.head_at(self, flow: Flow) -> Head {
  proved require @covers(flow)
  claim every reading in @readings {
    (if reading.flow <= flow { result <= reading.head })
      and (if reading.flow >= flow { result >= reading.head })
  }

  claim every i in 1..@readings.size {
    (from, to) = (@readings[i - 1], @readings[i])
    if from.flow < flow < to.flow {
      is_on_line(flow, result, (from.flow, from.head), (to.flow, to.head))
    }
  }

  at = @segment_of(flow)
  (left, right) = (@readings[at], @readings[at + 1])
  left.head - portion(left.head - right.head, flow - left.flow, right.flow - left.flow)
}

// Any power is enough at no flow, so a slip in that reading only shows further along the line.
pub fn Curve.power_at(self, flow: Flow) -> Int? {
  proved require @covers(flow)

  // No pump is said to draw less power than it gives to the sewage.
  claim if result is some(watts) { is_possible(watts, flow, @head_at(flow)) }
  claim if @power_on_line(flow) is some(watts) and is_possible(watts, flow, @head_at(flow)) {
    result == watts
  } else {
    result is none
  }

  try Reading { flow, head: @head_at(flow), power: try @power_on_line(flow) }.usable_power()
}

// Returns none unless a usable power was measured at this flow, or on both sides of it.
fn Curve.power_on_line(self, flow: Flow) -> Int? {
  proved require @covers(flow)
  claim every reading in @readings {
    if reading.flow == flow {
      if reading.usable_power() is some(measured) {
        result == Int(measured)
      } else {
        result is none
      }
    }
  }

  claim every i in 1..@readings.size {
    (below, above) = (@readings[i - 1], @readings[i])
    if below.flow < flow < above.flow {
      if below.usable_power() is some(start) and above.usable_power() is some(end) {
        result is some(watts)
          and is_on_line(flow, watts, (below.flow, start), (above.flow, end))
          and min(start, end) <= watts <= max(start, end)
      } else {
        result is none
      }
    }
  }

  at = @segment_of(flow)
  (left, right) = (@readings[at], @readings[at + 1])
  if flow == left.flow { return try left.usable_power() }
  if flow == right.flow { return try right.usable_power() }
  (from, to) = (try left.usable_power(), try right.usable_power())
  from + (to - from) * (flow - left.flow) / (right.flow - left.flow)
}

// Lifting a liter by a meter takes 9.81 joules, and a watt is 3,600 joules an hour.
spec fn is_possible(watts: Int, flow: Int, head: Int) -> Bool {
  watts * 3600 * 100 * 1_000_000 >= 981 * flow * head
}

// Whether this value is less than one unit from the straight line through two (flow, value) points.
spec fn is_on_line(flow: Int, value: Int, from: (Int, Int), to: (Int, Int)) -> Bool {
  width = to.0 - from.0
  -width < (value - from.1) * width - (to.1 - from.1) * (flow - from.0) < width
}

// Returns the position of the reading that begins the line on which this flow lies.
fn Curve.segment_of(self, flow: Flow) -> Size {
  proved require @covers(flow)
  claim result + 1 < @readings.size
  claim @readings[result].flow <= flow <= @readings[result + 1].flow

  var low: Size = 0, high: Size = @readings.size - 1
  while high - low > 1 {
    middle = (low + high) / 2
    if @readings[middle].flow < flow { low = middle } else { high = middle }
  }

  low
}

fn portion(amount: Head, part: Flow, whole: Flow) -> Head {
  proved require part <= whole and whole > 0
  claim result <= amount

  amount * part / whole
}

pub proof fn head_falls(curve: Curve, less: Flow, more: Flow) {
  require curve.covers(less), curve.covers(more), less <= more
  claim curve.head_at(less) >= curve.head_at(more)
}

proof fn order_is_ignored(sorted: [Reading], typed: [Reading]) {
  require is_permutation(sorted, typed)
  claim all_fall(sorted) == all_fall(typed)
}

proof fn sorted_readings_fall(readings: [Reading]) {
  require is_falling(readings)
  claim all_fall(readings)
}
