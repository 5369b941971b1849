// What lies behind one cell of the table.
import icons { Icon }
import ../detail_frequency
import ../figures
import ../rules/duty { Duty, Speed }
import ../rules/duty_table { Row, solo_sum }
import ../rules/station { Station }
import ../rules/units { Hertz, full_speed }
import ../wording
import ./chart { Chart }
import ./tags { PumpTag, PumpTags }

pub view DetailPanel(
  station: Station,
  rows: List<Row>,
  row: Row,
  level: Size,
  hertz: Hertz,
  inflow: Int?,
) {
  cell = row.cell_at(level, hertz) else return

  <section class="panel detail" aria-label="The chosen cell">
    <h2><PumpTags station={station} pumps={row.pumps}/>" at {station.levels[level].name}"</h2>
    if row.has_drive() {
      <Stepper
        hertz={hertz}
        lowest={row.lowest_hertz()}
        on.change={detail_frequency.step_to(value)}
      />
      <p class="stepped">
        if cell is :running(duty) {
          "{figures.flow(duty.flow)} m³/h, {wording.energy(duty)} kWh/m³"
        } else {
          {wording.remark(station, row.pumps, cell)}
        }
      </p>
    }
    <Chart station={station} row={row} level={level} hertz={hertz} inflow={inflow}/>
    for sentence in wording.warnings(station, cell, hertz: hertz) {
      <p class="caution">{sentence}</p>
    }
    if cell is :running(duty) {
      <p class="story">
        {wording.head_story(duty, station.system_at(station.levels[level]).lift)}
        if duty.shares.size > 1 and solo_sum(rows, row.pumps, level, hertz) is some(sum) {
          " The pumps' solo flows add up to {figures.flow(sum)} m³/h, and together they give "
          "{figures.flow(duty.flow)}."
        }
      </p>
      <Shares station={station} duty={duty}/>
      <Speeds speeds={duty.speeds(station)} min_speed={station.min_speed}/>
    }
  </section>
}

view Stepper(hertz: Hertz, lowest: Hertz, on.change: Hertz) {
  <div class="stepper">
    <span>"Frequency " <b class="hertz">"{hertz} Hz"</b></span>
    <button
      class="small icon screen-only"
      aria-label="1 Hz slower"
      disabled={hertz <= lowest}
      on.click={on.change(hertz - 1)}
    >
      <Icon name={icons.minus}/>
    </button>
    <input
      type="range"
      class="screen-only"
      aria-label="Frequency"
      aria-valuetext="{hertz} Hz"
      min={lowest}
      max={full_speed}
      value={hertz}
      on.input={on.change(value)}
    />
    <button
      class="small icon screen-only"
      aria-label="1 Hz faster"
      disabled={hertz == full_speed}
      on.click={on.change(hertz + 1)}
    >
      <Icon name={icons.plus}/>
    </button>
  </div>
}

view Shares(station: Station, duty: Duty) {
  <ul class="shares" aria-label="Each pump's part">
    for share in duty.shares key share.pump {
      kilowatts = wording.marked((share.power.watts / 1000.0).to_fixed(1), share.power.is_estimate)
      <li>
        <PumpTag position={share.pump} name={station.slots[share.pump].name}/>
        " {figures.flow(share.flow)} m³/h at {figures.meters(share.head)} m, drawing {kilowatts} kW"
      </li>
    }
  </ul>
}

view Speeds(speeds: List<Speed>, min_speed: Int) {
  fastest = speeds.map(speed => speed.cm_a_second).max() else 0
  full_scale = max(fastest, min_speed) + 1

  <div>
    <h3>
      "Speed in each pipe "
      <span class="note">"(settles below {figures.speed(min_speed)} m/s)"</span>
    </h3>
    <ul class="speeds">
      for i, speed in speeds key i {
        <li class.too-slow={speed.is_too_slow}>
          <span>"{speed.pipe} "</span>
          <span class="gauge">
            <span class="bar" style.width="{100 * speed.cm_a_second / full_scale}%"></span>
            <span class="limit" style.left="{100 * min_speed / full_scale}%"></span>
          </span>
          <span>"{figures.speed(speed.cm_a_second)} m/s"</span>
        </li>
      }
    </ul>
  </div>
}
