// The cells of generated worksheets, against the model's own calculation.
import ./model {
  Model, ModelPipe, ModelPump, draw_model, draw_model_with_drives, flow_slack, frequencies_of,
  head_slack,
}
import ./rules/advice { advise }
import ./rules/duty { Duty }
import ./rules/duty_table { Row, duty_table }
import ./rules/station { Station }
import ./wording

fn check_cell(model: Model, station: Station, rows: [Row], row: Row, level: Size, hertz: Int = 50) {
  cell = row.cell_at(level, hertz) else panic("this setting should have a cell")
  positions = row.pumps.positions()
  pumps = positions.map(at => model.pumps[at].at(hertz))
  head = model.shared_head(pumps, model.levels[level])

  // At the very end of a curve, either answer is right. pump.tests has those cases.
  if pumps.any(it => min((head - it.highest()).abs(), (head - it.lowest()).abs()) < head_slack) {
    return
  }

  if pumps.any(it => head < it.lowest() or (head > it.highest() and it.readings[0].flow > 0.0)) {
    :off_curve(_, at_least) = cell else panic("this cell should be beyond its readings")
    expect (at_least is none) == pumps.any(it => head > it.highest() and it.readings[0].flow > 0.0)
    if at_least is some(liters) {
      expect (F64(liters) / 1000.0 - pumps.sum(pump => pump.against(head).flow)).abs() < flow_slack
    }
  } else if pumps.any(it => head > it.highest()) {
    expect cell == :shut_out(positions.filter(at => head > model.pumps[at].at(hertz).highest()))

    // The advice writes this cell off, and loses nothing by that: fewer pumps give as much.
    flow = pumps.sum(pump => pump.against(head).flow) - flow_slack
    if hertz == 50 and flow > 0.0 {
      expect advise(rows, level, (flow * 1000.0).to_int_clamped()) is :met(_)
    }
  } else {
    :running(duty) = cell else panic("this cell should have figures")
    check_figures(station, duty, pumps, model.main, head)
  }
}

fn check_figures(station: Station, duty: Duty, pumps: [ModelPump], main: [ModelPipe], head: F64) {
  flow = pumps.sum(pump => pump.against(head).flow)
  expect (F64(duty.flow) / 1000.0 - flow).abs() < flow_slack
  expect (F64(duty.head) / 1e6 - head).abs() < head_slack

  var kilowatts = 0.0
  var carried = main.map(pipe => (pipe, flow))
  for i, pump in pumps {
    (point, share) = (pump.against(head), duty.shares[i])
    expect (F64(share.flow) / 1000.0 - point.flow).abs() < flow_slack
    expect (F64(share.head) / 1e6 - point.head).abs() < head_slack
    expect share.power.is_estimate == (point.believed() is none)
    kilowatts += point.believed() else (point.useful_kilowatts() * 100.0 / pump.percent)
    for pipe in pump.pipes { carried.push((pipe, point.flow)) }
  }

  // Energy per cubic meter times the flow is the power, here to 20 W.
  expect (F64(duty.energy) * F64(duty.flow) / 1e9 - kilowatts).abs() < 0.02
  expect duty.is_estimate() == pumps.any(pump => pump.against(head).believed() is none)

  speeds = duty.speeds(station)
  expect duty.slowest == speeds.min_by(speed => speed.cm_a_second)
  expect speeds.size == carried.size
  for i, (pipe, through) in carried {
    shown = F64(speeds[i].cm_a_second) / 100.0
    expect pipe.speed(through - flow_slack) - 0.01 < shown <= pipe.speed(through + flow_slack)
  }
}

fn is_true_of(pump: ModelPump, head: F64, warning: Str) -> Bool {
  if warning.contains("its last") {
    head < pump.lowest() + head_slack
  } else {
    head > pump.highest() - head_slack
  }
}

test "every cell of a typed worksheet agrees with the model" (seed: u32) {
  model = draw_model(seed)
  station = model.station()
  rows = duty_table(station)
  expect rows.size == 2.pow(model.pumps.size) - 1
  for row in rows {
    for level in 0..model.levels.size { check_cell(model, station, rows, row, level) }
  }
}

test "every setting of a worksheet with drives agrees with the model" (seed: u32) {
  model = draw_model_with_drives(seed)
  station = model.station()
  rows = duty_table(station)
  for row in rows {
    frequencies = frequencies_of(row.pumps.positions().map(at => model.pumps[at]))
    expect row.lowest_hertz() == frequencies.min()
    for level in 0..model.levels.size {
      for hertz in frequencies { check_cell(model, station, rows, row, level, hertz: hertz) }
    }
  }
}

test "what's said of a pump beyond its readings is borne out by the rest of the curves" (
  seed: u32,
) {
  real = draw_model(seed)
  tested = real.partly_tested(seed)
  station = tested.station()
  for row in duty_table(station) {
    positions = row.pumps.positions()
    for level, cell in row.cells {
      if cell is not :off_curve(_, _) { continue }
      head = real.shared_head(positions.map(at => real.pumps[at]), real.levels[level])
      warnings = wording.warnings(station, cell)
      untrue = warnings.filter(
        warning => not positions.any(
          at => warning.starts_with("P{at + 1} ") and is_true_of(tested.pumps[at], head, warning)
        )
      )
      expect untrue.size < warnings.size
      for warning in untrue { expect warning.contains(" may ") }
    }
  }
}

test "a cell gives at least its figure once the rest of the curves are known" (seed: u32) {
  real = draw_model(seed)
  for row in duty_table(real.partly_tested(seed).station()) {
    pumps = row.pumps.positions().map(at => real.pumps[at])
    for level, height in real.levels {
      liters = row.at_least(level) else continue
      head = real.shared_head(pumps, height)
      expect F64(liters) / 1000.0 < pumps.sum(pump => pump.against(head).flow) + flow_slack
    }
  }
}
