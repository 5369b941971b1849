// What pipes cost in head, by the Darcy-Weisbach equation: loss = (λL/D + Σξ) v²/2g.
import math
import ./units { gravity, micrometers_per_meter }

// The length and the inner diameter are in meters. `friction` is Darcy's factor λ, and `fittings`
// is the sum of the loss coefficients ξ of the bends, valves and outlet.
pub data Pipe { name: Text, length: F64, diameter: F64, friction: F64, fittings: F64 = 0.0 }

fn Pipe.area(self) -> F64 { math.pi * @diameter * @diameter / 4.0 }

// The mean speed in m/s, for a flow in liters an hour.
pub fn Pipe.speed(self, flow: Int) -> F64 { units.cubic_meters_a_second(flow) / @area() }

// A speed is rounded down, so one that's just too slow never looks fast enough.
pub fn Pipe.cm_a_second(self, flow: Int) -> Int {
  (@speed(flow) * 100.0).floor().to_int_clamped(0, Int.max_value())
}

// The meters of head that are lost at 1 m³/s.
fn Pipe.resistance(self) -> F64 {
  (@friction * @length / @diameter + @fittings) / (2.0 * gravity * @area() * @area())
}

// The flow that costs one meter of head, in milliliters an hour. Loss goes with the square of the
// flow, so this one number describes a whole pipeline.
type Capacity = Int where 1 <= it <= no_resistance

const no_resistance = 1_000_000_000_000_000_000
const million = 1_000_000

// The flow of several pumps together, in liters an hour.
pub type TotalFlow = Int where 0 <= it <= 900_000_000

// Pipes that are laid end to end.
pub type Pipeline { pub readonly pipes: List<Pipe>, capacity: Capacity }

pub fn Pipeline.new(pipes: [Pipe]) -> Pipeline {
  resistance = pipes.sum(pipe => pipe.resistance())
  capacity = 3600.0 * F64(million) / resistance.sqrt()
  Pipeline { pipes, capacity: capacity.to_int_clamped(1, no_resistance) }
}

// The head that's lost, in micrometers. It stops growing at 1,000 km, far above any pump's head.
pub fn Pipeline.loss(self, flow: TotalFlow) -> Int {
  claim 0 <= result <= million * micrometers_per_meter
  claim if flow == 0 { result == 0 }

  load = @load(flow)
  load * load / million
}

// About what `loss` multiplies the square of the flow by.
pub fn Pipeline.loss_per_flow_squared(self) -> F64 { 1e12 / (F64(@capacity) * F64(@capacity)) }

// The flow in millionths of the capacity.
fn Pipeline.load(self, flow: TotalFlow) -> Int {
  min(flow * 1000 * million / @capacity, 1000 * million)
}

pub proof fn loss_rises(line: Pipeline, less: TotalFlow, more: TotalFlow) {
  require less <= more
  claim line.loss(less) <= line.loss(more)
}
