// The pumps' curves against the pipes', with the point where they meet.
import ../figures
import ../rules/duty { Duty }
import ../rules/duty_table { Row }
import ../rules/pump { Pump }
import ../rules/station { Station }
import ../rules/traces { Spot, joint_trace, pump_trace, reading_spots, system_trace }
import ../rules/units { Hertz, full_speed }
import ../wording
import ./axis { Axis }

// The edges of the plot, within the drawing.
const left = 32.0
const right = 384.0
const top = 24.0
const bottom = 246.0

// Room for a label's bold digit in a wide font, and for its halo.
const digit_width = 9.0
const label_margin = 3.0

data Frame { flows: Axis, heads: Axis }

fn Frame.around(spots: [Spot], lift: Int) -> Frame {
  highest = spots.map(spot => spot.head).max() else 0
  Frame {
    flows: Axis.covering(0, spots.map(spot => spot.flow).max() else 0),
    heads: Axis.covering(min(lift, 0), max(max(lift, 0), highest)),
  }
}

fn Frame.x(self, flow: Int) -> F64 { @flows.place(flow, left, right) }
fn Frame.y(self, head: Int) -> F64 { @heads.place(head, bottom, top) }

fn Frame.inflow_line(self, inflow: Int?) -> F64? {
  flow = try inflow
  if flow <= @flows.high { @x(flow) } else { none }
}

fn Frame.points(self, spots: [Spot]) -> Text {
  spots.map(spot => "{@x(spot.flow).to_fixed(1)},{@y(spot.head).to_fixed(1)}").join(" ")
}

pub view Chart(station: Station, row: Row, level: Size, hertz: Hertz, inflow: Int?) {
  pumps = station.at(hertz).pumps_in(row.pumps) else return
  system = station.system_at(station.levels[level])
  joint = joint_trace(pumps)
  unslowed: List<Pump> = if hertz < full_speed {
    station.pumps_in(row.pumps) else return
  } else {
    []
  }

  unslowed_joint = joint_trace(unslowed)
  frame =
    Frame.around((pumps + unslowed).flat_map(reading_spots) + joint + unslowed_joint, system.lift)

  <figure class="chart">
    <svg
      viewBox="0 0 400 284"
      role="img"
      aria-label="Head against flow, for the pumps and the main"
    >
      <clipPath id="plot">
        <rect x={left} y={top} width={right - left} height={bottom - top}/>
      </clipPath>
      <Axes frame={frame}/>
      if frame.inflow_line(inflow) is some(x) {
        <line class="inflow" x1={x} x2={x} y1={top} y2={bottom}/>
        <text class="inflow-label" x={x} y={top + 12.0} text-anchor="middle">"inflow"</text>
      }
      <g clip-path="url(#plot)">
        for i, position in row.pumps.positions() key position {
          if unslowed.get(i) is some(pump) and station.slots[position].lowest_hertz is not none {
            <polyline class="faint pump-{position}" points={frame.points(pump_trace(pump))}/>
          }
        }
        if unslowed.size > 1 {
          <polyline class="faint key-joint" points={frame.points(unslowed_joint)}/>
        }
        <polyline class="system" points={frame.points(system_trace(system, frame.flows.high))}/>
        if pumps.size > 1 { <polyline class="joint" points={frame.points(joint)}/> }
      </g>
      for i, position in row.pumps.positions() key position {
        <PumpCurve frame={frame} pump={pumps[i]} position={position}/>
      }
      if row.cell_at(level, hertz) is some(:running(duty)) {
        <DutyPoint frame={frame} duty={duty} inflow={inflow}/>
      }
    </svg>
    <Legend station={station} row={row} hertz={hertz}/>
  </figure>
}

view Axes(frame: Frame) {
  for head in frame.heads.ticks() key head {
    <line class="grid" x1={left} x2={right} y1={frame.y(head)} y2={frame.y(head)}/>
    <text class="head-tick" x={left - 6.0} y={frame.y(head) + 4.0} text-anchor="end">
      {figures.tick(units.meters(head))}
    </text>
  }
  for flow in frame.flows.ticks() key flow {
    <line class="grid" x1={frame.x(flow)} x2={frame.x(flow)} y1={top} y2={bottom}/>
    <text class="flow-tick" x={frame.x(flow)} y={bottom + 17.0} text-anchor="middle">
      {figures.tick(units.cubic_meters(flow))}
    </text>
  }
  <text x="0" y="11">"Head at the shared outlet, m"</text>
  <text x="400" y="280" text-anchor="end">"Flow, m³/h"</text>
}

view PumpCurve(frame: Frame, pump: Pump, position: Int) {
  <g class="pump-{position}">
    <polyline class="curve" clip-path="url(#plot)" points={frame.points(pump_trace(pump))}/>
    for spot in reading_spots(pump) key spot.flow {
      if spot.head < frame.heads.low { continue }
      <circle class="reading" cx={frame.x(spot.flow)} cy={frame.y(spot.head)} r="3"/>
    }
  </g>
}

// The level line through the point shows that every pump works against the same head.
view DutyPoint(frame: Frame, duty: Duty, inflow: Int?) {
  (x, y) = (frame.x(duty.flow), frame.y(duty.head))
  label = figures.flow(duty.flow)
  label_x = frame.inflow_line(inflow).map(line => clear_of(line, x, label)) else x

  <polyline class="guide" points="{left},{y} {x},{y} {x},{bottom}"/>
  for share in duty.shares key share.pump {
    <circle class="share pump-{share.pump}" cx={frame.x(share.flow)} cy={y} r="4"/>
  }
  <circle class="meeting" cx={x} cy={y} r="6"/>
  <text class="meeting-label" x={label_x} y={bottom - 7.0} text-anchor="middle">{label}</text>
}

// Where to center a label that belongs at `x`, so that an upright line doesn't cross it. It keeps
// to its own side of the line, unless the plot has no room there.
fn clear_of(line: F64, x: F64, label: Str) -> F64 {
  half = F64(label.size) * digit_width / 2.0 + label_margin
  if (x - line).abs() >= half { return x }
  is_on_right = if x >= line { line + 2.0 * half <= right } else { line - 2.0 * half < left }
  if is_on_right { line + half } else { line - half }
}

view Legend(station: Station, row: Row, hertz: Hertz) {
  positions = row.pumps.positions()

  <figcaption class="note">
    for position in positions key position {
      <span class="key pump-{position}">{wording.pump_at(station.slots[position], hertz)}</span>
    }
    if positions.size > 1 { <span class="key key-joint">"Together"</span> }
    if hertz < full_speed { <span class="key key-faint">"At {full_speed} Hz"</span> }
    <span class="key key-system">"Lift and main"</span>
    <span>"○ A reading, less the loss in the pump's own pipes"</span>
  </figcaption>
}
