// How each kind of number is written.
import ./rules/units

// A flow is rounded down, so one that falls just short of the inflow never looks enough.
pub fn flow(liters_an_hour: Int) -> Text { (F64(liters_an_hour / 100) / 10.0).to_fixed(1) }

// A shortfall is rounded up, so that there never seems to be none.
pub fn shortfall(liters_an_hour: Int) -> Text { flow(liters_an_hour.round_up(100)) }

pub fn energy(millionths: Int) -> Text { (F64(millionths) / 1e6).to_fixed(4) }
pub fn speed(cm_a_second: Int) -> Text { (F64(cm_a_second) / 100.0).to_fixed(2) }
pub fn meters(micrometers: Int) -> Text { units.meters(micrometers).to_fixed(2) }

pub fn height(micrometers: Int) -> Text {
  sign = if micrometers < 0 { "−" } else { "+" }
  sign + meters(micrometers.abs())
}

pub fn tick(value: F64) -> Text {
  if value == value.round() { value.to_fixed(0) } else { "{value}" }
}

expect flow(399_999) == "399.9"
expect height(-4_200_000) == "−4.20"

test "a flow is rounded down, and a shortfall up" (liters: u32) {
  (down, up) = (Int(liters) / 100, (Int(liters) + 99) / 100)
  expect flow(liters) == "{down / 10}.{down % 10}"
  expect shortfall(liters) == "{up / 10}.{up % 10}"
}
