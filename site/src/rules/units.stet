// The rules count in whole numbers of very small units, since claims about those can be proved.

pub const liters_per_cubic_meter = 1000
pub const micrometers_per_meter = 1_000_000
pub const gravity = 9.81  // In m/s².

// One pump's flow in liters an hour, up to 50,000 m³/h.
pub type Flow = Int where 0 <= it <= 50_000_000

// The height that a pump lifts to in micrometers, up to 500 m.
pub type Head = Int where 0 <= it <= 500_000_000

// A height above NAP, the Dutch datum, in micrometers.
pub type Height = Int where -500_000_000 <= it <= 500_000_000

pub type Watts = Int where 0 <= it <= 10_000_000

// Readings are taken at this frequency, and a pump without a drive always runs at it.
pub const full_speed = 50

// No drive may be set to go lower than this.
pub const slowest_drive = 30

pub type Hertz = Int where slowest_drive <= it <= full_speed
pub type SlowHertz = Int where slowest_drive <= it < full_speed

pub fn cubic_meters(liters: Int) -> F64 { F64(liters) / F64(liters_per_cubic_meter) }

pub fn cubic_meters_a_second(flow: Int) -> F64 { cubic_meters(flow) / 3600.0 }

pub fn meters(micrometers: Int) -> F64 { F64(micrometers) / F64(micrometers_per_meter) }
