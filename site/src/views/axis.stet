// An axis whose ends and ticks are at round numbers.

const max_intervals = 6

pub type Axis { pub readonly low: Int, pub readonly high: Int, step: Int }

pub fn Axis.covering(least: Int, most: Int) -> Axis {
  step = round_step((most - least).ceil_div(max_intervals))
  Axis { low: least.floor_div(step) * step, high: (most.floor_div(step) + 1) * step, step }
}

pub fn Axis.ticks(self) -> List<Int> {
  List.filled_by((@high - @low) / @step + 1, i => @low + i * @step)
}

// Where a value falls if the axis is drawn between these two coordinates.
pub fn Axis.place(self, value: Int, from: F64, to: F64) -> F64 {
  from + (to - from) * F64(value - @low) / F64(@high - @low)
}

fn round_step(at_least: Int) -> Int {
  var power = 1
  loop {
    for digit in [1, 2, 5] {
      if digit * power >= at_least { return digit * power }
    }

    power *= 10
  }
}

expect Axis.covering(0, 550).ticks() == [0, 100, 200, 300, 400, 500, 600]
expect Axis.covering(-3, 20).ticks() == [-5, 0, 5, 10, 15, 20, 25]
expect Axis.covering(0, 0).ticks() == [0, 1]
