// What one combination of pumps does at one water level.
import ./balance { Overrun, Point, balance }
import ./combination { Combination, Position }
import ./pipe { Pipe, Pipeline, TotalFlow }
import ./pump { Power, Pump }
import ./station { Level, Station }
import ./units { Flow, Head }

// `shut_out` lists the pumps that can't open their check valves, and would only churn. There and in
// `off_curve`, a pump is known by its position in the station.
pub type Cell =
  | running(Duty)
  | shut_out(List<Position>)
  | off_curve(overruns: List<Overrun>, at_least: TotalFlow?)
  | needs_data

// `head` is the shared one, at the outlet. `energy` is in millionths of a kWh per cubic meter.
// It keeps only its slowest speed, since the table can have 16,000 settings of 1,400 pipes each.
pub data Duty { flow: Int, head: Int, energy: Int, shares: List<Share>, slowest: Speed? }

// One pump's part. Its `head` is that on its curve, before its own pipework has taken any.
pub data Share { pump: Position, flow: Flow, head: Head, power: Power }

pub data Speed { pipe: Text, cm_a_second: Int, is_too_slow: Bool }

pub fn Duty.settles(self) -> Bool { @slowest is some(speed) and speed.is_too_slow }
pub fn Duty.is_estimate(self) -> Bool { @shares.any(share => share.power.is_estimate) }

// The main's pipes in order, and then each pump's own.
pub fn Duty.speeds(self, station: Station) -> List<Speed> {
  // Every pipe that carries a flow has its speed listed, and one is marked just if one is slow.
  claim result == all_speeds(station, @shares, @flow)
  claim result.any(speed => speed.is_too_slow) == has_slow_pipe(station, @shares, @flow)
  claim every speed in result { speed.is_too_slow == (speed.cm_a_second < station.min_speed) }

  var speeds = station.main.pipes.map(pipe => speed_in(pipe, @flow, station.min_speed))
  for share in @shares {
    speeds.append(
      branch_of(station, share).pipes.map(pipe => speed_in(pipe, share.flow, station.min_speed))
    )
  }

  speeds
}

// The pumps switch on and off, and run just long enough to clear the inflow.
pub fn Duty.hours_a_day(self, inflow: Int) -> F64 { 24.0 * F64(inflow) / F64(@flow) }

pub fn Duty.kwh_a_day(self, inflow: Int) -> F64 {
  24.0 * units.cubic_meters(inflow) * F64(@energy) / 1e6
}

pub fn cell_for(station: Station, combination: Combination, level: Level) -> Cell {
  claim never panics

  // A flow is only ever shown if it's the balance of all these pumps together.
  claim if result is :running(duty) {
    station.pumps_in(combination) is some(pumps)
      and balance(pumps, station.system_at(level)) is :found(point)
      and duty.flow == point.flow
      and duty.head == point.head
      and are_shares(duty.shares, combination.positions(), pumps, point)
      and duty.energy == energy_of(duty.shares, point)
  }

  // Nobody is told to run a pump that would only churn, and the parts add up to the whole.
  claim if result is :running(duty) {
    every share in duty.shares { share.flow > 0 }
      and duty.shares.sum(share => Int(share.flow)) == duty.flow
  }

  // The table only looks at the slowest pipe, and so it warns just if any pipe is slow.
  claim if result is :running(duty) {
    duty.settles() == has_slow_pipe(station, duty.shares, duty.flow)
  }

  // A remark takes the place of the figures only if it's true, and it names the right pumps.
  claim (result is :needs_data) == (station.pumps_in(combination) is none)
  claim if result is :off_curve(named, at_least) {
    station.pumps_in(combination) is some(pumps)
      and balance(pumps, station.system_at(level)) is :off_curve(overruns, flow)
      and at_least == flow
      and named.size == overruns.size
      and every i, it in overruns {
        named[i].pump == combination.positions()[it.pump] and named[i].end == it.end
      }
  }

  claim if result is :shut_out(shut) {
    station.pumps_in(combination) is some(pumps)
      and balance(pumps, station.system_at(level)) is :found(point)
      and not shut.is_empty()
      and every pump: Position {
        shut.has(pump)
          == any i, at in combination.positions() { at == pump and point.flows[i] == 0 }
      }
  }

  positions = combination.positions()
  pumps = station.pumps_in(combination) else return :needs_data
  point = match balance(pumps, station.system_at(level)) {
    :found(found) => found
    :off_curve(overruns, at_least) =>
      return :off_curve(overruns.map(it => Overrun { ..it, pump: positions[it.pump] }), at_least)
  }

  shares = List.filled_by(pumps.size, i => share_of(pumps[i], positions[i], point.flows[i]))
  shut = shut_pumps(shares)
  if not shut.is_empty() { return :shut_out(shut) }
  :running(Duty {
    flow: point.flow,
    head: point.head,
    energy: energy_of(shares, point),
    slowest: slowest_of(station, shares, point.flow),
    shares,
  })
}

// Each pump has its own flow in the balance, and the head and power of its own curve at that flow.
spec fn are_shares(shares: [Share], positions: [Position], pumps: [Pump], point: Point) -> Bool {
  shares.size == positions.size == pumps.size == point.flows.size and every i, share in shares {
    share.pump == positions[i]
      and share.flow == point.flows[i]
      and pumps[i].curve.covers(share.flow)
      and share.head == pumps[i].curve.head_at(share.flow)
      and identical(share.power, pumps[i].power(share.flow))
  }
}

fn share_of(pump: Pump, position: Position, flow: Flow) -> Share {
  proved require pump.curve.covers(flow)

  Share { pump: position, flow, head: pump.curve.head_at(flow), power: pump.power(flow) }
}

fn shut_pumps(shares: [Share]) -> List<Position> {
  claim every pump in result {
    any share in shares { share.pump == pump and share.flow == 0 }
  }

  claim every share in shares {
    if share.flow == 0 { result.has(share.pump) }
  }

  shares.filter(share => share.flow == 0).map(share => share.pump)
}

fn energy_of(shares: [Share], point: Point) -> Int {
  // Watts over liters an hour is the same as kWh per cubic meter.
  kwh = shares.sum(share => share.power.watts) / F64(point.flow)
  (kwh * 1e6).round().to_int_clamped(0, Int.max_value())
}

// The main carries the whole flow, and each branch only its own pump's.
spec fn all_speeds(station: Station, shares: [Share], flow: Int) -> [Speed] {
  station.main.pipes.map(pipe => speed_in(pipe, flow, station.min_speed)) + shares.flat_map(
    share => own_pipes(station, share).map(pipe => speed_in(pipe, share.flow, station.min_speed))
  )
}

pub spec fn has_slow_pipe(station: Station, shares: [Share], flow: Int) -> Bool {
  is_slow_in(station.main.pipes, flow, station.min_speed) or any share in shares {
    is_slow_in(own_pipes(station, share), share.flow, station.min_speed)
  }
}

spec fn is_slow_in(pipes: [Pipe], flow: Int, min_speed: Int) -> Bool {
  any pipe in pipes { pipe.cm_a_second(flow) < min_speed }
}

spec fn own_pipes(station: Station, share: Share) -> [Pipe] {
  if share.pump < station.slots.size and station.slots[share.pump].pump is some(pump) {
    pump.branch.pipes
  } else {
    []
  }
}

fn branch_of(station: Station, share: Share) -> read Pipeline {
  claim identical(result.pipes[..], own_pipes(station, share))

  some(pump) = station.slots[share.pump].pump else panic("a pump that runs has its data")
  pump.branch
}

fn slowest_of(station: Station, shares: [Share], flow: Int) -> Speed? {
  claim (result is some(speed) and speed.is_too_slow) == has_slow_pipe(station, shares, flow)

  var slowest = slowest_in(station.main, flow, station.min_speed)
  for share in shares {
    invariant if slowest is some(it) { it.is_too_slow == (it.cm_a_second < station.min_speed) }

    own = slowest_in(branch_of(station, share), share.flow, station.min_speed) else continue
    if slowest is some(other) and other.cm_a_second <= own.cm_a_second { continue }
    slowest = own
  }

  slowest
}

fn slowest_in(line: Pipeline, flow: Int, min_speed: Int) -> Speed? {
  claim (result is some(speed) and speed.is_too_slow) == is_slow_in(line.pipes, flow, min_speed)
  claim if result is some(speed) { speed.is_too_slow == (speed.cm_a_second < min_speed) }

  speed_in(try line.pipes.min_by(pipe => pipe.cm_a_second(flow)), flow, min_speed)
}

fn speed_in(pipe: Pipe, flow: Int, min_speed: Int) -> Speed {
  claim result.pipe == pipe.name and result.cm_a_second == pipe.cm_a_second(flow)
  claim result.is_too_slow == (result.cm_a_second < min_speed)

  cm_a_second = pipe.cm_a_second(flow)
  Speed { pipe: pipe.name, cm_a_second, is_too_slow: cm_a_second < min_speed }
}
