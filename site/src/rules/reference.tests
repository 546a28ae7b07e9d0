// A second opinion on the geometry. It's worked out by other formulas, such as rotation matrices,
// and calls none of the page's code, so that one slip can't change both.
import math { tau }
import ./attitude { Attitude }
import ./mission { Mission }
import ./moon { Crater }

type Triple = (F64, F64, F64)

// Where the craft's axes point, which are the columns of its rotation matrix.
pub data Axes { antenna: Triple, side: Triple, camera: Triple }

pub fn Axes.new(attitude: Attitude) -> Axes {
  Attitude { w, x, y, z } = attitude
  Axes {
    antenna: (w * w + x * x - y * y - z * z, 2.0 * (x * y + w * z), 2.0 * (x * z - w * y)),
    side: (2.0 * (x * y - w * z), w * w - x * x + y * y - z * z, 2.0 * (y * z + w * x)),
    camera: (2.0 * (x * z + w * y), 2.0 * (y * z - w * x), w * w - x * x - y * y + z * z),
  }
}

// The whole rotation between two attitudes. For an angle θ about any axis, the squares of how far
// the three axes move add up to 8 sin²(θ/2).
pub fn Axes.degrees_to(self, other: Axes) -> F64 {
  moved = squared_distance(@antenna, other.antenna)
    + squared_distance(@side, other.side)
    + squared_distance(@camera, other.camera)
  2.0 * min(moved / 8.0, 1.0).sqrt().asin().to_degrees()
}

pub fn Axes.degrees_from_sun(self, mission: Mission) -> F64 {
  degrees_apart(@camera, overhead(mission.sun_latitude, mission.sun_longitude))
}

// How near the camera comes to the Sun at any instant of a path, which turns the short way from
// each attitude to the next. If that's over `ceiling`, this gives `ceiling`.
pub fn closest_on_path(path: [Attitude], mission: Mission, ceiling: F64 = 180.0) -> F64 {
  axes = path.map(attitude => Axes(attitude))
  angles = axes.map(it => it.degrees_from_sun(mission))
  var closest = ceiling
  for angle in angles { closest = min(closest, angle) }
  for to in 1..path.size {
    // The camera can't get nearer by more than the craft turns.
    if angles[to] - axes[to - 1].degrees_to(axes[to]) < closest - 1e-9 {
      dip = lowest(share => blend(path[to - 1], path[to], share).degrees_from_sun(mission))
      closest = min(closest, dip)
    }
  }

  closest
}

// The least value from 0 to 1 of something that has at most one dip, closed in on by thirds.
fn lowest(value_at: fn(F64) -> F64) -> F64 {
  var low = 0.0, high = 1.0
  while high - low > 1e-9 {
    (early, late) = (low + (high - low) / 3.0, high - (high - low) / 3.0)
    if value_at(early) < value_at(late) { high = late } else { low = early }
  }

  value_at(low)
}

// The attitude that's some share of the way from one to another, though not at an even pace.
fn blend(a: Attitude, b: Attitude, share: F64) -> Axes {
  of_a = 1.0 - share
  of_b = if a.w * b.w + a.x * b.x + a.y * b.y + a.z * b.z < 0.0 { -share } else { share }
  (w, x) = (a.w * of_a + b.w * of_b, a.x * of_a + b.x * of_b)
  (y, z) = (a.y * of_a + b.y * of_b, a.z * of_a + b.z * of_b)
  size = w.hypot(x).hypot(y.hypot(z))
  Axes(Attitude { w: w / size, x: x / size, y: y / size, z: z / size })
}

pub fn Axes.degrees_from_earth(self, mission: Mission) -> F64 {
  degrees_apart(@antenna, overhead(mission.earth_latitude, mission.earth_longitude))
}

// Whether the Moon hides Earth at any instant of the second that starts here.
pub fn is_earth_ever_behind_moon(mission: Mission, second: Int) -> Bool {
  earth = overhead(mission.earth_latitude, mission.earth_longitude)
  clearance = degrees_above_limb(mission, F64(second), earth)

  // Even the lowest orbit goes round by less than 0.1° a second.
  if clearance <= 0.0 or clearance > 0.1 { return clearance <= 0.0 }
  lowest(share => degrees_above_limb(mission, F64(second) + share, earth)) <= 0.0
}

pub fn is_sun_behind_moon(mission: Mission, second: Int) -> Bool {
  sun = overhead(mission.sun_latitude, mission.sun_longitude)
  degrees_above_limb(mission, F64(second), sun) <= 0.0
}

// The craft is more than `elevation` above a crater's horizon while the crater is on a cap of the
// Moon below it, whose size comes from the law of sines.
pub fn is_crater_in_view(mission: Mission, crater: Crater, time: F64, elevation: Int = 0) -> Bool {
  (north, east) = (crater.latitude * tau / 360.0, crater.longitude * tau / 360.0)
  site = (north.cos() * east.cos(), north.cos() * east.sin(), north.sin())
  off_nadir = (radians(elevation).cos() * 1737.4 / (1737.4 + F64(mission.altitude))).asin()
  180.0 - degrees_apart(nadir(mission, time), site) < 90.0 - F64(elevation) - off_nadir.to_degrees()
}

// This goes by how wide the Moon looks from the craft.
fn degrees_above_limb(mission: Mission, time: F64, direction: Triple) -> F64 {
  degrees_apart(nadir(mission, time), direction) - moon_half_width(mission)
}

fn moon_half_width(mission: Mission) -> F64 {
  (1737.4 / (1737.4 + F64(mission.altitude))).asin().to_degrees()
}

// This is the textbook's formula for an orbit.
fn nadir(mission: Mission, time: F64) -> Triple {
  radius = 1737.4 + F64(mission.altitude)
  along = time * (4902.8 / radius).sqrt() / radius
  (node, tilt) = (radians(mission.node_longitude), radians(mission.inclination))
  return (
    node.sin() * along.sin() * tilt.cos() - node.cos() * along.cos(),
    -node.cos() * along.sin() * tilt.cos() - node.sin() * along.cos(),
    -along.sin() * tilt.sin(),
  )
}

fn overhead(latitude: Int, longitude: Int) -> Triple {
  (north, east) = (radians(latitude), radians(longitude))
  (north.cos() * east.cos(), north.cos() * east.sin(), north.sin())
}

fn radians(degrees: Int) -> F64 { F64(degrees) * tau / 360.0 }

fn degrees_apart(a: Triple, b: Triple) -> F64 {
  (chord, diagonal) = (squared_distance(a, b), squared_distance(a, (-b.0, -b.1, -b.2)))
  2.0 * chord.sqrt().atan2(diagonal.sqrt()).to_degrees()
}

fn squared_distance(a: Triple, b: Triple) -> F64 {
  (a.0 - b.0) * (a.0 - b.0) + (a.1 - b.1) * (a.1 - b.1) + (a.2 - b.2) * (a.2 - b.2)
}

test "a third of a turn about the diagonal is 120°, though each axis moves only 90°" {
  cycled = Axes(Attitude { w: 0.5, x: 0.5, y: 0.5, z: 0.5 })
  expect cycled.antenna == (0.0, 1.0, 0.0) and cycled.camera == (1.0, 0.0, 0.0)
  expect Axes(Attitude {}).degrees_to(cycled).is_near(120.0, 1e-9)
}
