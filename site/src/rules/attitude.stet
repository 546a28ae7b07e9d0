import ./vector { Vector }

// The camera and the antenna are bolted to the craft at right angles, so aiming one swings the
// other.
pub const camera_axis = Vector { z: 1.0 }
pub const antenna_axis = Vector { x: 1.0 }

// Angles that differ by less than this many degrees count as the same.
pub const rounding = 1e-6

// Which way the craft faces, as a unit quaternion that turns its own axes into the Moon's.
pub data Attitude { w: F64 = 1.0, x: F64 = 0.0, y: F64 = 0.0, z: F64 = 0.0 }
Attitude is vector

// The attitude that has the antenna and the camera along two unit vectors at right angles.
pub fn Attitude.facing(antenna: Vector, camera: Vector) -> Attitude {
  (a, b, c) = (antenna, camera.cross(antenna), camera)

  // All four formulas give the same rotation, and this picks one that's far from zero.
  scaled = if c.z >= 0.0 and a.x + b.y >= 0.0 {
    Attitude { w: 1.0 + a.x + b.y + c.z, x: b.z - c.y, y: c.x - a.z, z: a.y - b.x }
  } else if c.z >= 0.0 {
    Attitude { w: a.y - b.x, x: c.x + a.z, y: b.z + c.y, z: 1.0 - a.x - b.y + c.z }
  } else if a.x > b.y {
    Attitude { w: b.z - c.y, x: 1.0 + a.x - b.y - c.z, y: a.y + b.x, z: c.x + a.z }
  } else {
    Attitude { w: c.x - a.z, x: a.y + b.x, y: 1.0 - a.x + b.y - c.z, z: b.z + c.y }
  }

  scaled.unit()
}

// Where a vector that's fixed to the craft points.
pub fn Attitude.rotate(self, vector: Vector) -> Vector {
  twist = @axis().cross(vector) * 2.0
  vector + twist * @w + @axis().cross(twist)
}

pub fn Attitude.camera(self) -> Vector { @rotate(camera_axis) }
pub fn Attitude.antenna(self) -> Vector { @rotate(antenna_axis) }

// The size of the smallest rotation between two attitudes, with any roll included. Claims measure
// with this, so it calls none of the code that they judge.
pub spec fn degrees_between(a: Attitude, b: Attitude) -> F64 {
  is_far_side = a.w * b.w + a.x * b.x + a.y * b.y + a.z * b.z < 0.0
  (w, x, y, z) = if is_far_side {
    (b.w * -1.0, b.x * -1.0, b.y * -1.0, b.z * -1.0)
  } else {
    (b.w, b.x, b.y, b.z)
  }

  chord = norm(a.w - w, a.x - x, a.y - y, a.z - z)
  diagonal = norm(a.w + w, a.x + x, a.y + y, a.z + z)
  4.0 * chord.atan2(diagonal).to_degrees()
}

spec fn norm(w: F64, x: F64, y: F64, z: F64) -> F64 { (w * w + x * x + y * y + z * z).sqrt() }

pub fn Attitude.degrees_to(self, other: Attitude) -> F64 {
  claim identical(result, degrees_between(self, other))

  near = other.on_side_of(self)
  4.0 * (self - near).length().atan2((self + near).length()).to_degrees()
}

// Turns the shortest way toward `goal`, and stops there or after `degrees`.
pub fn Attitude.toward(self, goal: Attitude, degrees: F64) -> Attitude {
  left_over = @degrees_to(goal) - degrees
  if left_over <= rounding { return goal }
  own_weight = (left_over / 2.0).to_radians().sin()
  goal_weight = (degrees / 2.0).to_radians().sin()
  (self * own_weight + goal.on_side_of(self) * goal_weight).unit()
}

// On the shortest way to `goal`, the attitude in which the camera passes nearest to a direction.
// Returns none if it's nearest at one of the ends.
pub fn Attitude.nearest_pass(self, goal: Attitude, direction: Vector) -> Attitude? {
  near = goal.on_side_of(self)
  pivot = near.axis() * @w - @axis() * near.w + @axis().cross(near.axis())

  // The camera goes round the pivot, and has to begin by closing in and end by drawing away.
  closing = pivot.cross(@camera()).dot(direction)
  if closing <= 0.0 or pivot.cross(goal.camera()).dot(direction) >= 0.0 { return none }
  aligned = @camera().dot(direction) - @camera().dot(pivot.unit()) * direction.dot(pivot.unit())
  @toward(goal, (closing / pivot.length()).atan2(aligned).to_degrees())
}

// The nearest attitude that has the camera along a unit vector.
pub fn Attitude.with_camera(self, camera: Vector) -> Attitude {
  between = @camera() + camera

  // To face the opposite way, any half turn is as short as another, so this rolls on the antenna.
  if between.length() < 1e-6 { return Attitude.facing(@antenna(), camera) }
  mirror = between.unit()
  Attitude.facing(@antenna() - mirror * (2.0 * @antenna().dot(mirror)), camera)
}

// A quaternion and its negative are the same attitude. This picks the one that's nearer to `other`.
pub fn Attitude.on_side_of(self, other: Attitude) -> Attitude {
  if @dot(other) < 0.0 { self * -1.0 } else { self }
}

fn Attitude.dot(self, other: Attitude) -> F64 {
  @w * other.w + @x * other.x + @y * other.y + @z * other.z
}

fn Attitude.axis(self) -> Vector { Vector { x: @x, y: @y, z: @z } }
fn Attitude.length(self) -> F64 { @dot(self).sqrt() }
fn Attitude.unit(self) -> Attitude { self * (1.0 / @length()) }
