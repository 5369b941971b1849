// The lines of the chart, as flows and outlet heads.
import ./balance { System }
import ./pipe { TotalFlow }
import ./pump { Pump }

const steps = 48

pub data Spot { flow: Int, head: Int }

pub fn reading_spots(pump: Pump) -> List<Spot> {
  pump.curve.readings.map(it => Spot { flow: it.flow, head: it.head - pump.branch.loss(it.flow) })
}

// The pump's own pipes bend the straight lines between its readings, so those need more spots.
pub fn pump_trace(pump: Pump) -> List<Spot> {
  claim every spot in result { pump.curve.covers(spot.flow) }

  var spots = reading_spots(pump)
  for flow in spread(pump.curve.first().flow, pump.curve.last().flow) {
    spots.push(Spot { flow, head: pump.outlet_head(flow) })
  }

  spots.sorted_by(spot => spot.flow)
}

// The pumps' flows added up at each head that's within the readings of them all.
pub fn joint_trace(pumps: [Pump]) -> List<Spot> {
  corners = pumps.flat_map(reading_spots).map(spot => spot.head)
  heads = corners + spread(corners.min() else return [], corners.max() else return [])
  tested = heads.filter(head => pumps.all(pump => pump.end_passed(head) is none))
  tested.sorted().map(head => Spot { flow: pumps.sum(pump => Int(pump.nearest_flow(head))), head })
}

pub fn system_trace(system: System, last_flow: TotalFlow) -> List<Spot> {
  spread(0, last_flow).map(flow => Spot { flow, head: system.head_needed(flow) })
}

fn spread(low: Int, high: Int) -> List<Int> {
  require low <= high
  claim every value in result { low <= value <= high }

  List.filled_by(steps + 1, step => low + (high - low) * step / steps)
}
