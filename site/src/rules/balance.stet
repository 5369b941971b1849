// Where pumping strength meets pipe resistance. Pumps that run together push against one outlet
// pressure, so the search is for that pressure, and each pump's flow follows from it.
import ./pipe { Pipeline, TotalFlow, loss_rises }
import ./pump { CurveEnd, Pump, flow_falls, outlet_head_falls }
import ./units { Flow }

// Six pumps make 63 combinations, and a longer table would be of no use to read.
pub const max_pumps = 6

// How far the discharge is above the wet well's surface, in micrometers.
pub type Lift = Int where -1_000_000_000 <= it <= 1_000_000_000

// What the pumps push against.
pub data System { lift: Lift, main: Pipeline }

pub fn System.head_needed(self, flow: TotalFlow) -> Int { @lift + @main.loss(flow) }

// `flows` has each pump's part of `flow`.
pub data Point { head: Int, flow: TotalFlow, flows: List<Flow> }

// The pump at this position is past an end of its readings, at the head where the search ended.
pub data Overrun { pump: Size, end: CurveEnd }

// Beyond the readings, all that may be known is a flow that the pumps give at least.
pub type Balance = found(Point) | off_curve(overruns: List<Overrun>, at_least: TotalFlow?)

pub fn balance(pumps: [Pump], system: System) -> Balance {
  require pumps.size <= max_pumps

  // Every pump works within its readings, against the same head, and that head drives their flow.
  claim if result is :found(point) {
    point.flows.size == pumps.size
      and every i, pump in pumps { pump.gives(point.flows[i], point.head) }
      and point.flow == point.flows.sum(flow => Int(flow))
      and point.head <= system.head_needed(point.flow)
      and meet_at(pumps, system, point.head)
  }

  // Otherwise it names those that are past an end of their readings, with each held at that end's
  // flow. That isn't the real head, which is unknown, so of several, not all need really be.
  claim if result is :off_curve(overruns, _) {
    not overruns.is_empty() and any head: Int {
      meet_at(pumps, system, head) and are_overruns(overruns, pumps, head)
    }
  }

  // If those are all past their last readings, it gives the flow at that head, and otherwise none.
  claim if result is :off_curve(overruns, at_least) {
    (at_least is none) == any it in overruns { it.end is :first }
  }

  claim if result is :off_curve(_, some(at_least)) {
    any head: Int {
      meet_at(pumps, system, head) and at_least == total_flow(pumps, head + 1)
    }
  }

  head = meeting_head(pumps, system)
  overruns = overruns_at(pumps, head)

  // A pump that's held at its first reading's flow is flattered, and one at its last isn't.
  if overruns.any(it => it.end is :first) { return :off_curve(overruns, none) }

  // The curves cross below the next micrometer, so the flow there errs on the low side.
  if not overruns.is_empty() { return :off_curve(overruns, total_flow(pumps, head + 1)) }
  flows = pumps.map(pump => pump.nearest_flow(head))
  :found(Point { head, flow: total_flow(pumps, head), flows })
}

// The pumps' joint curve crosses the system's between this head and the next micrometer.
pub spec fn meet_at(pumps: [Pump], system: System, head: Int) -> Bool {
  require pumps.size <= max_pumps

  head.abs() < Int.max_value()
    and can_hold(pumps, system, head)
    and not can_hold(pumps, system, head + 1)
}

// Whether the pumps give at least as much at this head as the pipes would carry away. The
// search works out the same sum in `surplus`. This is what it's checked against, so they stay
// apart.
spec fn can_hold(pumps: [Pump], system: System, head: Int) -> Bool {
  require pumps.size <= max_pumps

  head <= system.head_needed(total_flow(pumps, head))
}

fn total_flow(pumps: [Pump], head: Int) -> TotalFlow {
  require pumps.size <= max_pumps

  pumps.sum(pump => Int(pump.nearest_flow(head)))
}

type Bound = low | high

// It closes in from a head that the pumps can hold and one that they can't, by false position.
fn meeting_head(pumps: [Pump], system: System) -> Int {
  require pumps.size <= max_pumps
  claim meet_at(pumps, system, result)

  var low: Int = system.lift
  var high = system.head_needed(total_flow(pumps, low)) + 1
  proof need_falls(pumps, system, low, high)

  // These are how far each bound's surplus is from zero. The low one's has 1 added, or a surplus of
  // just 0 would count for nothing.
  var low_miss = F64(high - low), high_miss = F64(-surplus(pumps, system, high))
  var last_moved: Bound? = none
  while high - low > 1 {
    invariant can_hold(pumps, system, low) and not can_hold(pumps, system, high)
    invariant system.lift <= low and high <= 2_000_000_000_000

    // It probes where a line between the two bounds' surpluses is zero. A bound that stays put
    // again counts for half as much, so neither can hold the search up.
    part = F64(high - low) * low_miss / (low_miss + high_miss)
    probe = low + part.to_int_clamped(1, high - low - 1)
    found = surplus(pumps, system, probe)
    if found >= 0 {
      if last_moved == :low { high_miss /= 2.0 }
      low = probe
      low_miss = F64(found + 1)
      last_moved = :low
    } else {
      if last_moved == :high { low_miss /= 2.0 }
      high = probe
      high_miss = F64(-found)
      last_moved = :high
    }
  }

  low
}

// How much more than this head the pipes would need, for what the pumps give against it. They can
// hold the head just if that isn't negative, and its size tells the search where to look.
fn surplus(pumps: [Pump], system: System, head: Int) -> Int {
  require pumps.size <= max_pumps

  system.head_needed(total_flow(pumps, head)) - head
}

fn overruns_at(pumps: [Pump], head: Int) -> List<Overrun> {
  claim result.is_empty() == every pump in pumps { pump.end_passed(head) is none }
  claim are_overruns(result, pumps, head)

  var overruns = List<Overrun>()
  for i, pump in pumps {
    if pump.end_passed(head) is some(end) { overruns.push(Overrun { pump: i, end }) }
  }

  overruns
}

spec fn are_overruns(overruns: [Overrun], pumps: [Pump], head: Int) -> Bool {
  every it in overruns {
    it.pump < pumps.size and pumps[it.pump].end_passed(head) == it.end
  }
    and every i, pump in pumps {
      if pump.end_passed(head) is not none {
        any it in overruns { it.pump == i }
      }
    }
}

// No pump is ever credited with more in company than it gives alone.
pub proof fn company_never_helps(pumps: [Pump], system: System, i: Size) {
  require i < pumps.size <= max_pumps
  claim if balance(pumps, system) is :found(together) {
    if balance([pumps[i]], system) is :found(alone) { together.flows[i] <= alone.flow }
  }

  (solo, shared) = (meeting_head([pumps[i]], system), meeting_head(pumps, system))
  if shared < solo {
    flow_falls(pumps[i], shared + 1, solo)
    loss_rises(system.main, total_flow([pumps[i]], solo), total_flow(pumps, shared + 1))
  }

  flow_falls(pumps[i], solo, shared)
}

// However their curves go on beyond the readings, the pumps give no less than they're said to.
pub proof fn at_least_holds(pumps: [Pump], system: System, real: Point) {
  require pumps.size <= max_pumps, could_be(real, pumps, system)
  claim if balance(pumps, system) is :off_curve(_, some(at_least)) { real.flow >= at_least }

  if balance(pumps, system) is :off_curve(_, some(at_least)) {
    held = meeting_head(pumps, system)
    if real.head <= held {
      // No pump is before its first reading, so against no more head each gives at least its part.
      prove every pump in pumps { pump.end_passed(held) is not some(:first) }
      parts_add_up(pumps, held + 1, real.flows)
    } else if real.flow < at_least {
      // A higher head would drive more than that through the main.
      loss_rises(system.main, real.flow, at_least)
    }
  }
}

// Nothing that's known rules this point out. The outlet pressure is no more than the main needs,
// and no pump gives less than its readings show against that pressure or a higher one.
pub spec fn could_be(point: Point, pumps: [Pump], system: System) -> Bool {
  point.flows.size == pumps.size
    and point.flow >= point.flows.sum(flow => Int(flow))
    and point.head <= system.head_needed(point.flow)
    and every i, pump in pumps {
      every tested: Flow {
        if pump.curve.covers(tested) and pump.outlet_head(tested) >= point.head {
          point.flows[i] >= tested
        }
      }
    }
}

// That assumes nothing more than the cells with figures do.
pub proof fn found_point_could_be(pumps: [Pump], system: System) {
  require pumps.size <= max_pumps
  claim if balance(pumps, system) is :found(point) { could_be(point, pumps, system) }

  held = meeting_head(pumps, system)
  prove every pump in pumps {
    every tested: Flow {
      if pump.curve.covers(tested) and tested > pump.nearest_flow(held) {
        pump.outlet_head(tested) < held
      }
    }
  } by {
    outlet_head_falls(pump, pump.nearest_flow(held) + 1, tested)
  }
}

proof fn parts_add_up(pumps: [Pump], head: Int, flows: [Flow]) {
  require flows.size == pumps.size <= max_pumps
  require every i, pump in pumps { pump.nearest_flow(head) <= flows[i] }
  claim total_flow(pumps, head) <= flows.sum(flow => Int(flow))

  if pumps.size > 0 { parts_add_up(pumps[1..], head, flows[1..]) }
}

// A pump that runs alone is credited with its last reading, and no more.
pub proof fn alone_gives_last_reading(pump: Pump, system: System) {
  claim if balance([pump], system) is :off_curve(_, some(at_least)) {
    at_least == pump.curve.last().flow
  }

  held = meeting_head([pump], system)
  if pump.end_passed(held) is some(:last) and pump.nearest_flow(held + 1) < pump.curve.last().flow {
    outlet_head_falls(pump, pump.nearest_flow(held + 1) + 1, pump.curve.last().flow)
  }
}

// If the curves cross within every pump's readings, that's the point that is found.
pub proof fn no_point_is_missed(pumps: [Pump], system: System, head: Int) {
  require pumps.size <= max_pumps, meet_at(pumps, system, head)
  require every pump in pumps { pump.end_passed(head) is none }
  claim balance(pumps, system) is :found(point) and point.head == head

  found = meeting_head(pumps, system)
  if found < head { need_falls(pumps, system, found + 1, head) }
  if head < found { need_falls(pumps, system, head + 1, found) }
}

// Against a higher head the pumps give less, so the pipes need less.
proof fn need_falls(pumps: [Pump], system: System, lower: Int, higher: Int) {
  require pumps.size <= max_pumps, lower <= higher
  claim system.head_needed(total_flow(pumps, higher))
    <= system.head_needed(total_flow(pumps, lower))

  prove every pump in pumps { pump.nearest_flow(higher) <= pump.nearest_flow(lower) } by {
    flow_falls(pump, lower, higher)
  }

  loss_rises(system.main, total_flow(pumps, higher), total_flow(pumps, lower))
}
