// Turns are timed in whole numbers, so that their timing is exact.

const microdegrees_in_a_degree = 1_000_000.0

pub type Microdegrees = Int where 0 <= it <= 180_000_000

// The craft's limit, in microdegrees a second.
pub type Rate = Int where 0 < it <= 180_000_000

pub fn from_degrees(degrees: F64) -> Microdegrees {
  (degrees * microdegrees_in_a_degree).round().to_int() else panic("an angle is finite")
}

pub fn to_degrees(microdegrees: Int) -> F64 { F64(microdegrees) / microdegrees_in_a_degree }

// The fewest whole seconds in which the craft can turn through an angle.
pub fn seconds_for(angle: Microdegrees, rate: Rate) -> Size {
  claim angle <= result * rate
  claim angle > (result - 1) * rate

  angle.ceil_div(rate)
}

expect seconds_for(from_degrees(90.0), 200_000) == 450
expect seconds_for(from_degrees(90.001), 200_000) == 451
