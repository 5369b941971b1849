// One pump, as the outlet that all the pumps share sees it. Heads count from the wet well's
// surface.
import ./curve { Curve, head_falls }
import ./pipe { Pipeline, loss_rises }
import ./units { Flow, gravity }

const sewage_density = 1000.0  // In kg/m³.

// `branch` is the pump's own pipework, up to the shared outlet. `efficiency` is the fraction of its
// electricity that reaches the water, and is only used where the readings give no power.
pub data Pump { curve: Curve, branch: Pipeline, efficiency: F64 }

pub type CurveEnd = first | last
pub data Power { watts: F64, is_estimate: Bool }

// The head that's left at the outlet, once the pump's own pipework has taken its part.
pub fn Pump.outlet_head(self, flow: Flow) -> Int {
  proved require @curve.covers(flow)

  @curve.head_at(flow) - @branch.loss(flow)
}

// Whether the readings show that the pump gives this flow against this head, to a liter an hour.
// A pump whose measured head at no flow is too low can't open its check valve, and gives nothing.
pub spec fn Pump.gives(self, flow: Flow, head: Int) -> Bool {
  if not @curve.covers(flow) { return false }
  if @outlet_head(flow) < head { return flow == 0 }
  @outlet_head(flow) == head or (flow < @curve.last().flow and @outlet_head(flow + 1) < head)
}

// The end of its readings that the pump would have to pass, to work against this head.
pub fn Pump.end_passed(self, head: Int) -> CurveEnd? {
  // A head is never said to be beyond the readings if they show a flow for it.
  claim if result is not none {
    every flow: Flow { not @gives(flow, head) }
  }

  (first, last) = (@curve.first().flow, @curve.last().flow)
  prove every flow: Flow {
    if @curve.covers(flow) {
      @outlet_head(last) <= @outlet_head(flow) <= @outlet_head(first)
    }
  } by {
    outlet_head_falls(self, first, flow)  // It's highest at the first reading,
    outlet_head_falls(self, flow, last)   // and lowest at the last.
  }

  if head < @outlet_head(last) { return :last }
  if head > @outlet_head(first) and first > 0 { return :first }
  none
}

// The pump's flow against this head. Past an end of its readings, it's the flow at that end. Past
// the last, the pump gives no less than that, which is what "At least" rests on. Before the first,
// it may give less, so there the flow is only good for steering a search.
pub fn Pump.nearest_flow(self, head: Int) -> Flow {
  claim never panics
  claim terminates
  claim @curve.covers(result)
  claim result == @curve.first().flow or @outlet_head(result) >= head
  claim result == @curve.last().flow or @outlet_head(result + 1) < head
  claim if @end_passed(head) is none { @gives(result, head) }

  var low: Int = @curve.first().flow, high: Int = @curve.last().flow + 1
  var probe = max(@likely_flow(head), low + 1), stride = 1
  while high - low > 1 {
    invariant @curve.first().flow <= low < high <= @curve.last().flow + 1
    invariant 1 <= stride <= 50_000_001 and -50_000_001 <= probe <= 100_000_002

    // The pump can hold the head at `low`, unless that's its first reading.
    invariant low == @curve.first().flow or @outlet_head(low) >= head

    // It can't at `high`, unless that's past its last.
    invariant high > @curve.last().flow or @outlet_head(high) < head

    // It strides away from the guess until it has passed the answer, and then halves what's left.
    if not (low < probe < high) { probe = (low + high) / 2 }
    if @outlet_head(probe) >= head {
      low = probe
      probe += stride
    } else {
      high = probe
      probe -= stride
    }

    stride = min(2 * stride, high - low)
  }

  low
}

// A guess from the quadratic formula. A wrong one only makes the search slower.
fn Pump.likely_flow(self, head: Int) -> Flow {
  readings = @curve.readings
  bend = @branch.loss_per_flow_squared()
  next =
    readings.partition_point(it => F64(it.head) - F64(head) >= bend * F64(it.flow) * F64(it.flow))
  if next == 0 { return @curve.first().flow }
  if next == readings.size { return @curve.last().flow }

  (left, right) = (readings[next - 1], readings[next])
  slope = F64(left.head - right.head) / F64(right.flow - left.flow)
  spare = F64(left.head) - F64(head) + slope * F64(left.flow)
  flow = 2.0 * spare / (slope + (slope * slope + 4.0 * bend * spare).sqrt())
  flow.to_int_clamped(left.flow, right.flow)
}

pub fn Pump.power(self, flow: Flow) -> Power {
  proved require @curve.covers(flow)

  // The curve's power is always used, and an estimate is never passed off as one.
  claim result.is_estimate == (@curve.power_at(flow) is none)
  claim if @curve.power_at(flow) is some(measured) { identical(result.watts, F64(measured)) }

  if @curve.power_at(flow) is some(watts) { return Power { watts: F64(watts), is_estimate: false } }
  weight_a_second = sewage_density * gravity * units.cubic_meters_a_second(flow)
  watts = weight_a_second * units.meters(@curve.head_at(flow)) / @efficiency
  Power { watts, is_estimate: true }
}

pub proof fn flow_falls(pump: Pump, lower: Int, higher: Int) {
  require lower <= higher
  claim pump.nearest_flow(lower) >= pump.nearest_flow(higher)

  (easy, hard) = (pump.nearest_flow(lower), pump.nearest_flow(higher))
  if easy < hard { outlet_head_falls(pump, easy + 1, hard) }
}

pub proof fn outlet_head_falls(pump: Pump, less: Flow, more: Flow) {
  require pump.curve.covers(less), pump.curve.covers(more), less <= more
  claim pump.outlet_head(less) >= pump.outlet_head(more)

  head_falls(pump.curve, less, more)

  // Its own pipes only make the fall steeper.
  loss_rises(pump.branch, less, more)
}
