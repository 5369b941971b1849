// A plain model of a station, in floats, m³/h and meters. It checks what the proofs leave out: the
// reading of numbers, and the formulas. It must share no code with the rules.
import math
import random
import ./rules/advice {
  Choice, Verdict, advise, advise_without, baseline, cheapest_clean, estimated_rival,
}
import ./rules/duty { Duty }
import ./rules/duty_table { Row, duty_table }
import ./rules/station { Station }
import ./sheet/interpret { interpret }
import ./sheet/sheet { Sheet, TypedLevel, TypedPipe, TypedPump, TypedReading }
import ./wording

data ModelReading { flow: F64, head: F64, kilowatts: F64? }
data ModelPipe { length: F64, millimeters: F64, friction: F64, fittings: F64 }

data ModelPump {
  readings: List<ModelReading>,
  pipes: List<ModelPipe>,
  percent: F64,
  lowest_hertz: Int? = none,
}

data Model { pumps: List<ModelPump>, main: List<ModelPipe>, levels: List<F64>, discharge: F64 }

fn ModelReading.useful_kilowatts(self) -> F64 { 9.81 * @flow * @head / 3600.0 }

fn ModelReading.believed(self) -> F64? {
  if (try @kilowatts) >= @useful_kilowatts() { @kilowatts } else { none }
}

fn ModelPipe.speed(self, flow: F64) -> F64 {
  radius = @millimeters / 2000.0
  flow / 3600.0 / (math.pi * radius * radius)
}

fn loss_in(pipes: [ModelPipe], flow: F64) -> F64 {
  pipes.sum(pipe => {
    velocity_head = pipe.speed(flow) * pipe.speed(flow) / 19.62
    velocity_head * (pipe.friction * pipe.length * 1000.0 / pipe.millimeters + pipe.fittings)
  })
}

fn ModelPump.outlet_head(self, at: Size) -> F64 {
  @readings[at].head - loss_in(@pipes, @readings[at].flow)
}

fn ModelPump.highest(self) -> F64 { @outlet_head(0) }
fn ModelPump.lowest(self) -> F64 { @outlet_head(@readings.size - 1) }

// Solves the quadratic on the stretch that has this outlet head. Past an end, it stays at that end.
fn ModelPump.against(self, head: F64) -> ModelReading {
  if head >= @highest() { return @readings[0] }
  for i in 1..@readings.size {
    if head < @outlet_head(i) { continue }
    (left, right) = (@readings[i - 1], @readings[i])
    drop = (left.head - right.head) / (right.flow - left.flow)
    spare = left.head + drop * left.flow - head
    flow = 2.0 * spare / (drop + (drop * drop + 4.0 * loss_in(@pipes, 1.0) * spare).sqrt())
    part = (flow - left.flow) / (right.flow - left.flow)
    return ModelReading {
      flow,
      head: head + loss_in(@pipes, flow),
      kilowatts: blend(left.believed(), right.believed(), part),
    }
  }

  @readings[@readings.size - 1]
}

fn ModelPump.at(self, hertz: Int) -> ModelPump {
  ratio = if @lowest_hertz is none { 1.0 } else { F64(hertz) / 50.0 }
  readings = @readings.map(it => ModelReading {
    flow: it.flow * ratio,
    head: it.head * ratio * ratio,
    kilowatts: it.kilowatts.map(power => power * ratio * ratio * ratio),
  })

  ModelPump { ..self, readings }
}

fn frequencies_of(pumps: [ModelPump]) -> List<Int> {
  drives = pumps.filter_map(pump => pump.lowest_hertz)
  List
    .filled_by(21, i => 50 - i)
    .filter(
      hertz => hertz == 50 or (not drives.is_empty() and drives.all(lowest => lowest <= hertz))
    )
}

fn blend(from: F64?, to: F64?, part: F64) -> F64? { (try from) * (1.0 - part) + (try to) * part }

fn Model.shared_head(self, pumps: [ModelPump], level: F64) -> F64 {
  var low = -1000.0, high = 1000.0
  for _ in 0..60 {
    head = (low + high) / 2.0
    flow = pumps.sum(pump => pump.against(head).flow)
    if head < @discharge - level + loss_in(@main, flow) { low = head } else { high = head }
  }

  low
}

// Draws a whole number from `low` to `high`.
fn draw(edit rng: random.Rng, low: Int, high: Int) -> F64 { F64(low + rng.below(high - low + 1)) }

fn draw_pipe(edit rng: random.Rng, longest: Int) -> ModelPipe {
  ModelPipe {
    length: draw(edit rng, 10, longest * 10) / 10.0,
    millimeters: draw(edit rng, 150, 500),
    friction: draw(edit rng, 10, 40) / 1000.0,
    fittings: draw(edit rng, 0, 80) / 10.0,
  }
}

// Its curve may sag or bulge, start above no flow, and lack some of its powers.
fn draw_pump(edit rng: random.Rng) -> ModelPump {
  var flow = if rng.below(3) == 0 { draw(edit rng, 10, 100) } else { 0.0 }
  var centimeters = draw(edit rng, 2400, 3200)
  var readings = List<ModelReading>()
  for _ in 0..2 + rng.below(4) {
    kilowatts: F64? = if rng.below(4) == 0 { none } else { draw(edit rng, 500, 4000) / 100.0 }
    readings.push(ModelReading { flow, head: centimeters / 100.0, kilowatts })
    flow += draw(edit rng, 40, 200)
    centimeters -= draw(edit rng, 50, 600)
  }

  pipes = List.filled_by(rng.below(3), _ => draw_pipe(edit rng, 20))
  ModelPump { readings, pipes, percent: draw(edit rng, 40, 85) }
}

fn draw_model(seed: u32) -> Model {
  var rng = random.new(seed)
  Model {
    pumps: List.filled_by(1 + rng.below(4), _ => draw_pump(edit rng)),
    main: List.filled_by(1 + rng.below(3), _ => draw_pipe(edit rng, 1000)),
    levels: [draw(edit rng, -1500, -600) / 100.0, draw(edit rng, -599, 200) / 100.0],
    discharge: draw(edit rng, 0, 1500) / 100.0,
  }
}

// About two pumps in three get a drive.
fn draw_model_with_drives(seed: u32) -> Model {
  var model = draw_model(seed), rng = random.new(Int(seed) + 1)
  for edit pump in model.pumps {
    if rng.below(3) > 0 { pump.lowest_hertz = 30 + rng.below(20) }
  }

  model
}

fn ModelPipe.typed(self) -> TypedPipe {
  TypedPipe {
    length: "{@length}",
    diameter: "{@millimeters}",
    friction: "{@friction}",
    fittings: "{@fittings}",
  }
}

fn ModelReading.typed(self) -> TypedReading {
  power = @kilowatts.map(it => "{it}") else ""
  TypedReading { flow: "{@flow}", head: "{@head}".replace(".", ","), power }
}

// The readings and the levels are typed from last to first.
fn Model.typed(self) -> Sheet {
  Sheet {
    pumps: @pumps.map(pump => TypedPump {
      name: "",
      readings: pump.readings.reversed().map(reading => reading.typed()),
      branch: pump.pipes.map(pipe => pipe.typed()),
      efficiency: "{pump.percent}",
      lowest_frequency: pump.lowest_hertz.map(hertz => "{hertz}") else "",
    }),
    main: @main.map(pipe => pipe.typed()),
    levels: @levels.reversed().map(level => TypedLevel { height: "{level}" }),
    discharge: "{@discharge}",
  }
}

// The rules count in whole liters an hour, which moves a flow and a head by less than this.
const flow_slack = 0.01
const head_slack = 0.001

fn check_cell(model: Model, station: Station, rows: [Row], row: Row, level: Size, hertz: Int = 50) {
  cell = row.cell_at(level, hertz) else panic("this setting should have a cell")
  positions = row.pumps.positions()
  pumps = positions.map(at => model.pumps[at].at(hertz))
  head = model.shared_head(pumps, model.levels[level])

  // At the very end of a curve, either answer is right. pump.tests has those cases.
  if pumps.any(it => min((head - it.highest()).abs(), (head - it.lowest()).abs()) < head_slack) {
    return
  }

  if pumps.any(it => head < it.lowest() or (head > it.highest() and it.readings[0].flow > 0.0)) {
    :off_curve(_, at_least) = cell else panic("this cell should be beyond its readings")
    expect (at_least is none) == pumps.any(it => head > it.highest() and it.readings[0].flow > 0.0)
    if at_least is some(liters) {
      expect (F64(liters) / 1000.0 - pumps.sum(pump => pump.against(head).flow)).abs() < flow_slack
    }
  } else if pumps.any(it => head > it.highest()) {
    expect cell == :shut_out(positions.filter(at => head > model.pumps[at].at(hertz).highest()))

    // The advice writes this cell off, and loses nothing by that: fewer pumps give as much.
    flow = pumps.sum(pump => pump.against(head).flow) - flow_slack
    if hertz == 50 and flow > 0.0 {
      expect advise(rows, level, (flow * 1000.0).to_int_clamped()) is :met(_)
    }
  } else {
    :running(duty) = cell else panic("this cell should have figures")
    check_figures(station, duty, pumps, model.main, head)
  }
}

fn check_figures(station: Station, duty: Duty, pumps: [ModelPump], main: [ModelPipe], head: F64) {
  flow = pumps.sum(pump => pump.against(head).flow)
  expect (F64(duty.flow) / 1000.0 - flow).abs() < flow_slack
  expect (F64(duty.head) / 1e6 - head).abs() < head_slack

  var kilowatts = 0.0
  var carried = main.map(pipe => (pipe, flow))
  for i, pump in pumps {
    (point, share) = (pump.against(head), duty.shares[i])
    expect (F64(share.flow) / 1000.0 - point.flow).abs() < flow_slack
    expect (F64(share.head) / 1e6 - point.head).abs() < head_slack
    expect share.power.is_estimate == (point.believed() is none)
    kilowatts += point.believed() else (point.useful_kilowatts() * 100.0 / pump.percent)
    for pipe in pump.pipes { carried.push((pipe, point.flow)) }
  }

  // Energy per cubic meter times the flow is the power, here to 20 W.
  expect (F64(duty.energy) * F64(duty.flow) / 1e9 - kilowatts).abs() < 0.02
  expect duty.is_estimate() == pumps.any(pump => pump.against(head).believed() is none)

  speeds = duty.speeds(station)
  expect duty.slowest == speeds.min_by(speed => speed.cm_a_second)
  expect speeds.size == carried.size
  for i, (pipe, through) in carried {
    shown = F64(speeds[i].cm_a_second) / 100.0
    expect pipe.speed(through - flow_slack) - 0.01 < shown <= pipe.speed(through + flow_slack)
  }
}

test "every cell of a typed worksheet agrees with the model" (seed: u32) {
  model = draw_model(seed)
  :ready(station) = interpret(model.typed()) else panic("the sheet should be complete")
  rows = duty_table(station)
  expect rows.size == 2.pow(model.pumps.size) - 1
  for row in rows {
    for level in 0..model.levels.size { check_cell(model, station, rows, row, level) }
  }
}

test "every setting of a worksheet with drives agrees with the model" (seed: u32) {
  model = draw_model_with_drives(seed)
  :ready(station) = interpret(model.typed()) else panic("the sheet should be complete")
  rows = duty_table(station)
  for row in rows {
    frequencies = frequencies_of(row.pumps.positions().map(at => model.pumps[at]))
    expect row.lowest_hertz() == frequencies.min()
    for level in 0..model.levels.size {
      for hertz in frequencies { check_cell(model, station, rows, row, level, hertz: hertz) }
    }
  }
}

// The rows go from the fewest pumps to the most, so of two that tie, the first wins.
test "the rival is the cheapest estimate that's enough, if the pick was measured" (seed: u32) {
  :ready(station) = interpret(draw_model(seed).typed()) else panic("the sheet should be complete")
  rows = duty_table(station)
  for level in 0..station.levels.size {
    for inflow in [1000, 100_000, 200_000, 400_000] {
      var enough = List<(Int, Size, Bool)>()
      for at, row in rows {
        :running(duty) = row.cells[level] else continue
        if duty.flow >= inflow { enough.push((duty.energy, at, duty.is_estimate())) }
      }

      enough.sort()
      first_estimate = enough.find_where(it => it.2) else 0
      rival = estimated_rival(rows, level, inflow)
      if first_estimate == 0 {
        expect rival is none
      } else {
        expect rival?.pumps == rows[enough[first_estimate].1].pumps
      }
    }
  }
}

// A setting that qualifies. They sort from the best to the worst.
data Offer {
  energy: Int,
  pump_count: Int,
  slowed_by: Int,
  row: Size,
  settles: Bool,
  is_estimate: Bool,
}

Offer is Ordered

fn offers_in(station: Station, rows: [Row], level: Size, inflow: Int) -> List<Offer> {
  var offers = List<Offer>()
  for at, row in rows {
    for slowed_by, cells in [row.cells] + row.slowed {
      :running(duty) = cells[level] else continue
      settles = duty.speeds(station).any(speed => speed.cm_a_second < 70)
      if duty.flow < inflow or (settles and slowed_by > 0) { continue }
      (pump_count, is_estimate) = (duty.shares.size, duty.is_estimate())
      offers.push(Offer {
        energy: duty.energy,
        pump_count,
        slowed_by,
        row: at,
        settles,
        is_estimate,
      })
    }
  }

  offers.sorted()
}

fn expect_same(rows: [Row], choice: Choice?, offer: Offer?) {
  expect choice.map(it => (it.pumps, Int(it.hertz), it.duty.energy))
    == offer.map(it => (rows[it.row].pumps, 50 - it.slowed_by, it.energy))
}

test "each part of the advice is the first of its kind among all the settings" (seed: u32) {
  sheet = draw_model_with_drives(seed).typed()
  :ready(station) = interpret(sheet) else panic("the sheet should be complete")
  rows = duty_table(station)
  for level in 0..station.levels.size {
    for inflow in [1000, 100_000, 200_000, 400_000] {
      offers = offers_in(station, rows, level, inflow)
      (is_measured, is_slowed) =
        (offers.first()?.is_estimate == false, (offers.first()?.slowed_by else 0) > 0)
      expect_same(rows, advise(rows, level, inflow).pick(), offers.first())
      expect_same(
        rows,
        cheapest_clean(rows, level, inflow),
        offers.first_where(it => not it.settles),
      )
      rival = offers.first_where(it => is_measured and it.is_estimate)
      expect_same(rows, estimated_rival(rows, level, inflow), rival)
      unslowed = offers.first_where(it => is_slowed and it.slowed_by == 0)
      expect_same(rows, baseline(rows, level, inflow), unslowed)
      for lost in station.available().positions() {
        fallback = offers.first_where(it => not rows[it.row].pumps.has(lost))
        expect_same(rows, advise_without(lost, rows, level, inflow).pick(), fallback)
      }
    }
  }
}

// The same pump, tested over only a part of its curve.
fn ModelPump.partly_tested(self, edit rng: random.Rng) -> ModelPump {
  count = 2 + rng.below(@readings.size - 1)
  first = rng.below(@readings.size - count + 1)
  ModelPump { ..self, readings: @readings[first..first + count] }
}

fn check_minimum(model: Model, verdict: Verdict, rows: [Row], level: Size, inflow: Int) {
  var enough = List<(Int, Int, Size)>()
  for at, row in rows {
    if row.at_least(level) is some(flow) and flow >= inflow {
      enough.push((row.pumps.positions().size, -flow, at))
    }
  }

  (_, negated, first) = enough.min() else {
    expect verdict is :short(_) | :unknown(_)
    return
  }

  expect verdict is :assured(named) and named.pumps == rows[first].pumps and named.flow == -negated

  // None of those pumps is known to be shut out.
  pumps = rows[first].pumps.positions().map(at => model.pumps[at])
  head = model.shared_head(pumps, model.levels[level])
  expect pumps.all(pump => head < pump.highest() + head_slack)
}

test "where no setting qualifies, the fewest pumps known to be enough are named" (seed: u32) {
  real = draw_model_with_drives(seed)
  var rng = random.new(seed)
  model = Model { ..real, pumps: real.pumps.map(pump => pump.partly_tested(edit rng)) }
  :ready(station) = interpret(model.typed()) else panic("the sheet should be complete")
  rows = duty_table(station)
  for level in 0..model.levels.size {
    for inflow in rows.filter_map(row => row.at_least(level)).flat_map(flow => [flow, flow + 1]) {
      offers = offers_in(station, rows, level, inflow)
      if offers.is_empty() {
        check_minimum(model, advise(rows, level, inflow), rows, level, inflow)
      }

      for lost in station.available().positions() {
        if offers.any(it => not rows[it.row].pumps.has(lost)) { continue }
        left = rows.filter(row => not row.pumps.has(lost))
        check_minimum(model, advise_without(lost, rows, level, inflow), left, level, inflow)
      }
    }
  }
}

fn is_true_of(pump: ModelPump, head: F64, warning: Str) -> Bool {
  if warning.contains("its last") {
    head < pump.lowest() + head_slack
  } else {
    head > pump.highest() - head_slack
  }
}

test "what's said of a pump beyond its readings is borne out by the rest of the curves" (
  seed: u32,
) {
  real = draw_model(seed)
  var rng = random.new(seed)
  tested = Model { ..real, pumps: real.pumps.map(pump => pump.partly_tested(edit rng)) }
  :ready(station) = interpret(tested.typed()) else panic("the sheet should be complete")
  for row in duty_table(station) {
    positions = row.pumps.positions()
    for level, cell in row.cells {
      if cell is not :off_curve(_, _) { continue }
      head = real.shared_head(positions.map(at => real.pumps[at]), real.levels[level])
      warnings = wording.warnings(station, cell)
      untrue = warnings.filter(
        warning => not positions.any(
          at => warning.starts_with("P{at + 1} ") and is_true_of(tested.pumps[at], head, warning)
        )
      )
      expect untrue.size < warnings.size
      for warning in untrue { expect warning.contains(" may ") }
    }
  }
}

test "a cell gives at least its figure once the rest of the curves are known" (seed: u32) {
  real = draw_model(seed)
  var rng = random.new(seed)
  tested = Model { ..real, pumps: real.pumps.map(pump => pump.partly_tested(edit rng)) }
  :ready(station) = interpret(tested.typed()) else panic("the sheet should be complete")
  for row in duty_table(station) {
    pumps = row.pumps.positions().map(at => real.pumps[at])
    for level, height in real.levels {
      liters = row.at_least(level) else continue
      head = real.shared_head(pumps, height)
      expect F64(liters) / 1000.0 < pumps.sum(pump => pump.against(head).flow) + flow_slack
    }
  }
}
