// Pumps and pipes with round numbers, so that tests can work out their answers by hand.
import math
import ./curve { Curve, Reading }
import ./pipe { Pipe, Pipeline }
import ./pump { Pump }
import ./station { Level, Slot, Station }

// Each point is a flow in m³/h and a head in meters.
pub fn pump_through(points: [(Int, Int)]) -> Pump {
  readings = points.map(((flow, head)) => Reading { flow: flow * 1000, head: head * 1_000_000 })
  curve = Curve(readings) catch _ { panic("these points don't make a curve") }
  Pump { curve, branch: Pipeline([]), efficiency: 0.5 }
}

// Its head is 30 - Q/10, from 0 to 250 m³/h.
pub fn big_pump() -> Pump { pump_through([(0, 30), (250, 5)]) }

// A pipe of 200 mm that loses this many meters at 100 m³/h.
pub fn line_losing(meters: F64) -> Pipeline {
  speed = 100.0 / 3600.0 / (math.pi * 0.01)
  length = meters * 19.62 / (speed * speed) * 0.2 / 0.02
  Pipeline([Pipe { name: "Main", length, diameter: 0.2, friction: 0.02 }])
}

// It lifts 24 m from the low level and 10 m from the high one, and its main loses 10 m at 100 m³/h.
pub fn station_with(pumps: [Pump]) -> Station {
  Station {
    slots: List.filled_by(pumps.size, i => Slot {
      name: "P{i + 1}",
      is_available: true,
      pump: pumps[i],
    }),
    main: line_losing(10.0),
    discharge: 4_000_000,
    levels: [
      Level { name: "Low", height: -20_000_000 },
      Level { name: "High", height: -6_000_000 },
    ],
    min_speed: 70,
  }
}
