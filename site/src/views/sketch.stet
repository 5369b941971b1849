// A cut through the station, showing the chosen cell at work. It isn't to scale.
import ../figures
import ../rules/duty { Cell, Speed }
import ../rules/duty_table { Row }
import ../rules/station { Station }
import ../rules/units { Hertz }
import ../wording
import ./scenery { Scenery }

const well_left = 62.0
const well_width = 140.0
const well_floor = 178.0
const main_left = 214.0
const main_width = 300.0
const main_y = 104.0

// More pipes than this leave no room for their labels.
const max_labeled_pipes = 5

pub view Sketch(station: Station, row: Row, level: Size, hertz: Hertz) {
  cell = row.cell_at(level, hertz) else return

  <svg
    class="sketch"
    viewBox="0 0 620 190"
    role="img"
    aria-label="A sketch of the station, with {station.name_of(row.pumps)} running"
  >
    <Scenery/>
    <Well station={station} level={level}/>
    for i in 0..station.slots.size {
      x = well_left + well_width * (F64(i) + 0.5) / F64(station.slots.size)
      <path class="plumbing" d="M{x} 160 V{main_y} H{main_left}"/>
      <Impeller x={x} position={i} is_running={row.pumps.has(i)}/>
    }
    <path class="plumbing" d="M{main_left + main_width} {main_y} h14 V24 h26 v5"/>
    <Main station={station} cell={cell}/>
    <text class="outcome" x="518" y="28" text-anchor="end">{outcome(station, row, cell)}</text>
    <text class="discharge" x="564" y="28">"{figures.height(station.discharge)} m"</text>
    if cell is :running(_) { <path class="stream outfall" d="M554 29 v14"/> }
  </svg>
}

fn outcome(station: Station, row: Row, cell: Cell) -> Text {
  :running(duty) = cell else return wording.remark(station, row.pumps, cell)
  "{figures.flow(duty.flow)} m³/h"
}

view Well(station: Station, level: Size) {
  height = station.levels[level].height
  (lowest, highest) = (station.levels[0].height, station.levels[station.levels.size - 1].height)
  surface = 142.0 - 30.0 * F64(height - lowest) / F64(max(highest - lowest, 1))

  <rect
    class="well"
    x={well_left - 2.0}
    y="82"
    width={well_width + 4.0}
    height={well_floor - 80.0}
  />
  <rect class="water" x={well_left} y={surface} width={well_width} height={well_floor - surface}/>
  <text class="surface" x={well_left - 8.0} y={surface + 4.0} text-anchor="end">
    "{figures.height(height)} m"
  </text>
}

view Impeller(x: F64, position: Int, is_running: Bool) {
  <g class="impeller pump-{position}" class.running={is_running} transform="translate({x} 162)">
    <circle r="11"/>
    <path d="M0 0q5 -2 4 -6M0 0q2 5 6 4M0 0q-5 2 -4 6M0 0q-2 -5 -6 -4"/>
  </g>
}

view Main(station: Station, cell: Cell) {
  pipes = station.main.pipes
  widest = pipes.max_by(pipe => pipe.diameter) else return
  width = main_width / F64(pipes.size)
  speeds: List<Speed> = if cell is :running(duty) { duty.speeds(station) } else { [] }

  for i, pipe in pipes key i {
    x = main_left + width * F64(i)
    bore = 4.0 + 18.0 * pipe.diameter / widest.diameter
    <rect class="bore" x={x} y={main_y - bore / 2.0} width={width} height={bore}/>
    if speeds.get(i) is some(speed) {
      <Sewage
        x={x}
        width={width}
        bore={bore}
        speed={speed}
        has_label={pipes.size <= max_labeled_pipes}
      />
    }
  }
}

// The dashes move in proportion to the real speed.
view Sewage(x: F64, width: F64, bore: F64, speed: Speed, has_label: Bool) {
  <path
    class="stream"
    d="M{x} {main_y} h{width}"
    style.animation-duration="{80_000 / max(speed.cm_a_second, 1)}ms"
  />
  if speed.is_too_slow {
    <path class="silt" d="M{x} {main_y + bore / 2.0} q{width / 2.0} {-bore * 0.8} {width} 0"/>
  }
  if has_label {
    <text
      class="speed"
      class.too-slow={speed.is_too_slow}
      x={x + width / 2.0}
      y={main_y + 28.0}
      text-anchor="middle"
    >
      "{figures.speed(speed.cm_a_second)} m/s"
    </text>
  }
}
