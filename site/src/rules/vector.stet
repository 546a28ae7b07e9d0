// A position in kilometers, or a direction. The origin is the Moon's center, x points through
// latitude 0 and longitude 0, and z points through the north pole.
pub data Vector { x: F64 = 0.0, y: F64 = 0.0, z: F64 = 0.0 }
pub Vector is vector

// Three directions at right angles, as they are for someone who stands on a globe.
pub data Compass { up: Vector, east: Vector, north: Vector }

pub fn Vector.dot(self, other: Vector) -> F64 { @x * other.x + @y * other.y + @z * other.z }

pub fn Vector.cross(self, other: Vector) -> Vector {
  Vector {
    x: @y * other.z - @z * other.y,
    y: @z * other.x - @x * other.z,
    z: @x * other.y - @y * other.x,
  }
}

pub fn Vector.length(self) -> F64 { @dot(self).sqrt() }
pub fn Vector.unit(self) -> Vector { self * (1.0 / @length()) }

// An arc tangent stays accurate near 0° and 180°, where an arc cosine doesn't.
pub fn Vector.degrees_to(self, other: Vector) -> F64 {
  @cross(other).length().atan2(@dot(other)).to_degrees()
}

pub fn Compass.at(latitude: F64, longitude: F64) -> Compass {
  (tilt, spin) = (latitude.to_radians(), longitude.to_radians())
  up = Vector { x: tilt.cos() * spin.cos(), y: tilt.cos() * spin.sin(), z: tilt.sin() }
  east = Vector { x: -spin.sin(), y: spin.cos() }
  Compass { up, east, north: up.cross(east) }
}

// The direction that's `angle` degrees away from up, on a bearing from north toward east.
pub fn Compass.direction(self, angle: F64, bearing: F64) -> Vector {
  sideways = @north * bearing.to_radians().cos() + @east * bearing.to_radians().sin()
  @up * angle.to_radians().cos() + sideways * angle.to_radians().sin()
}

pub fn Compass.bearing_of(self, direction: Vector) -> F64 {
  direction.dot(@east).atan2(direction.dot(@north)).to_degrees()
}

// A compass for when only up matters.
pub fn Compass.around(up: Vector) -> Compass {
  Compass.at(90.0 - up.degrees_to(Vector { z: 1.0 }), up.y.atan2(up.x).to_degrees())
}

// Evenly spaced directions that are all `angle` degrees from up.
pub fn Compass.ring(self, angle: F64, count: Size) -> List<Vector> {
  List.filled_by(count, i => @direction(angle, 360.0 * F64(i) / F64(count)))
}
