// A plain model of a station, in floats, m³/h and meters. model_cells.tests and model_advice.tests
// use it to check what the proofs leave out: the reading of numbers, and the formulas. Its sums
// must share no code with the rules.
import math
import random
import ./rules/station { Station }
import ./sheet/interpret { interpret }
import ./sheet/sheet { Sheet, TypedLevel, TypedPipe, TypedPump, TypedReading }

// The rules count in whole liters an hour, which moves a flow and a head by less than this.
pub const flow_slack = 0.01
pub const head_slack = 0.001

pub data ModelReading { flow: F64, head: F64, kilowatts: F64? }
pub data ModelPipe { length: F64, millimeters: F64, friction: F64, fittings: F64 }

pub data ModelPump {
  readings: List<ModelReading>,
  pipes: List<ModelPipe>,
  percent: F64,
  lowest_hertz: Int? = none,
}

pub data Model { pumps: List<ModelPump>, main: List<ModelPipe>, levels: List<F64>, discharge: F64 }

pub fn ModelReading.useful_kilowatts(self) -> F64 { 9.81 * @flow * @head / 3600.0 }

pub fn ModelReading.believed(self) -> F64? {
  if (try @kilowatts) >= @useful_kilowatts() { @kilowatts } else { none }
}

pub fn ModelPipe.speed(self, flow: F64) -> F64 {
  radius = @millimeters / 2000.0
  flow / 3600.0 / (math.pi * radius * radius)
}

fn loss_in(pipes: [ModelPipe], flow: F64) -> F64 {
  pipes.sum(pipe => {
    velocity_head = pipe.speed(flow) * pipe.speed(flow) / 19.62
    velocity_head * (pipe.friction * pipe.length * 1000.0 / pipe.millimeters + pipe.fittings)
  })
}

fn ModelPump.outlet_head(self, at: Size) -> F64 {
  @readings[at].head - loss_in(@pipes, @readings[at].flow)
}

pub fn ModelPump.highest(self) -> F64 { @outlet_head(0) }
pub fn ModelPump.lowest(self) -> F64 { @outlet_head(@readings.size - 1) }

// Solves the quadratic on the stretch that has this outlet head. Past an end, it stays at that end.
pub fn ModelPump.against(self, head: F64) -> ModelReading {
  if head >= @highest() { return @readings[0] }
  for i in 1..@readings.size {
    if head < @outlet_head(i) { continue }
    (left, right) = (@readings[i - 1], @readings[i])
    drop = (left.head - right.head) / (right.flow - left.flow)
    spare = left.head + drop * left.flow - head
    flow = 2.0 * spare / (drop + (drop * drop + 4.0 * loss_in(@pipes, 1.0) * spare).sqrt())
    part = (flow - left.flow) / (right.flow - left.flow)
    return ModelReading {
      flow,
      head: head + loss_in(@pipes, flow),
      kilowatts: blend(left.believed(), right.believed(), part),
    }
  }

  @readings[@readings.size - 1]
}

pub fn ModelPump.at(self, hertz: Int) -> ModelPump {
  ratio = if @lowest_hertz is none { 1.0 } else { F64(hertz) / 50.0 }
  readings = @readings.map(it => ModelReading {
    flow: it.flow * ratio,
    head: it.head * ratio * ratio,
    kilowatts: it.kilowatts.map(power => power * ratio * ratio * ratio),
  })

  ModelPump { ..self, readings }
}

pub fn frequencies_of(pumps: [ModelPump]) -> List<Int> {
  drives = pumps.filter_map(pump => pump.lowest_hertz)
  List
    .filled_by(21, i => 50 - i)
    .filter(
      hertz => hertz == 50 or (not drives.is_empty() and drives.all(lowest => lowest <= hertz))
    )
}

fn blend(from: F64?, to: F64?, part: F64) -> F64? { (try from) * (1.0 - part) + (try to) * part }

pub fn Model.shared_head(self, pumps: [ModelPump], level: F64) -> F64 {
  var low = -1000.0, high = 1000.0
  for _ in 0..60 {
    head = (low + high) / 2.0
    flow = pumps.sum(pump => pump.against(head).flow)
    if head < @discharge - level + loss_in(@main, flow) { low = head } else { high = head }
  }

  low
}

// Draws a whole number from `low` to `high`.
fn draw(edit rng: random.Rng, low: Int, high: Int) -> F64 { F64(low + rng.below(high - low + 1)) }

fn draw_pipe(edit rng: random.Rng, longest: Int) -> ModelPipe {
  ModelPipe {
    length: draw(edit rng, 10, longest * 10) / 10.0,
    millimeters: draw(edit rng, 150, 500),
    friction: draw(edit rng, 10, 40) / 1000.0,
    fittings: draw(edit rng, 0, 80) / 10.0,
  }
}

// Its curve may sag or bulge, start above no flow, and lack some of its powers.
fn draw_pump(edit rng: random.Rng) -> ModelPump {
  var flow = if rng.below(3) == 0 { draw(edit rng, 10, 100) } else { 0.0 }
  var centimeters = draw(edit rng, 2400, 3200)
  var readings = List<ModelReading>()
  for _ in 0..2 + rng.below(4) {
    kilowatts: F64? = if rng.below(4) == 0 { none } else { draw(edit rng, 500, 4000) / 100.0 }
    readings.push(ModelReading { flow, head: centimeters / 100.0, kilowatts })
    flow += draw(edit rng, 40, 200)
    centimeters -= draw(edit rng, 50, 600)
  }

  pipes = List.filled_by(rng.below(3), _ => draw_pipe(edit rng, 20))
  ModelPump { readings, pipes, percent: draw(edit rng, 40, 85) }
}

pub fn draw_model(seed: u32) -> Model {
  var rng = random.new(seed)
  Model {
    pumps: List.filled_by(1 + rng.below(4), _ => draw_pump(edit rng)),
    main: List.filled_by(1 + rng.below(3), _ => draw_pipe(edit rng, 1000)),
    levels: [draw(edit rng, -1500, -600) / 100.0, draw(edit rng, -599, 200) / 100.0],
    discharge: draw(edit rng, 0, 1500) / 100.0,
  }
}

// About two pumps in three get a drive.
pub fn draw_model_with_drives(seed: u32) -> Model {
  var model = draw_model(seed), rng = random.new(Int(seed) + 1)
  for edit pump in model.pumps {
    if rng.below(3) > 0 { pump.lowest_hertz = 30 + rng.below(20) }
  }

  model
}

// The same station, with each pump tested over only a part of its curve.
pub fn Model.partly_tested(self, seed: u32) -> Model {
  var rng = random.new(seed)
  Model { ..self, pumps: @pumps.map(pump => pump.partly_tested(edit rng)) }
}

fn ModelPump.partly_tested(self, edit rng: random.Rng) -> ModelPump {
  count = 2 + rng.below(@readings.size - 1)
  first = rng.below(@readings.size - count + 1)
  ModelPump { ..self, readings: @readings[first..first + count] }
}

fn ModelPipe.typed(self) -> TypedPipe {
  TypedPipe {
    length: "{@length}",
    diameter: "{@millimeters}",
    friction: "{@friction}",
    fittings: "{@fittings}",
  }
}

fn ModelReading.typed(self) -> TypedReading {
  power = @kilowatts.map(it => "{it}") else ""
  TypedReading { flow: "{@flow}", head: "{@head}".replace(".", ","), power }
}

// The readings and the levels are typed from last to first.
fn Model.typed(self) -> Sheet {
  Sheet {
    pumps: @pumps.map(pump => TypedPump {
      name: "",
      readings: pump.readings.reversed().map(reading => reading.typed()),
      branch: pump.pipes.map(pipe => pipe.typed()),
      efficiency: "{pump.percent}",
      lowest_frequency: pump.lowest_hertz.map(hertz => "{hertz}") else "",
    }),
    main: @main.map(pipe => pipe.typed()),
    levels: @levels.reversed().map(level => TypedLevel { height: "{level}" }),
    discharge: "{@discharge}",
  }
}

// What the program makes of the model, once that's typed in.
pub fn Model.station(self) -> Station {
  :ready(station) = interpret(@typed()) else panic("the sheet should be complete")
  station
}
