// A second opinion on the geometry. It's worked out by other formulas, such as rotation matrices,
// and calls none of the page's code, so that one slip can't change both.
import math { tau }
import ./attitude { Attitude }
import ./mission { Mission }

type Triple = (F64, F64, F64)

// Where the craft's axes point, which are the columns of its rotation matrix.
pub data Axes { antenna: Triple, side: Triple, camera: Triple }

pub fn Axes.new(attitude: Attitude) -> Axes {
  Attitude { w, x, y, z } = attitude
  Axes {
    antenna: (w * w + x * x - y * y - z * z, 2.0 * (x * y + w * z), 2.0 * (x * z - w * y)),
    side: (2.0 * (x * y - w * z), w * w - x * x + y * y - z * z, 2.0 * (y * z + w * x)),
    camera: (2.0 * (x * z + w * y), 2.0 * (y * z - w * x), w * w - x * x - y * y + z * z),
  }
}

// The whole rotation between two attitudes. For an angle θ about any axis, the squares of how far
// the three axes move add up to 8 sin²(θ/2).
pub fn Axes.degrees_to(self, other: Axes) -> F64 {
  moved = squared_distance(@antenna, other.antenna)
    + squared_distance(@side, other.side)
    + squared_distance(@camera, other.camera)
  2.0 * min(moved / 8.0, 1.0).sqrt().asin().to_degrees()
}

pub fn Axes.degrees_from_sun(self, mission: Mission) -> F64 {
  degrees_apart(@camera, overhead(mission.sun_latitude, mission.sun_longitude))
}

// How near the camera comes to the Sun at any instant of a path, which turns the short way from
// each attitude to the next. If that's over `ceiling`, this gives `ceiling`.
pub fn closest_on_path(path: [Attitude], mission: Mission, ceiling: F64 = 180.0) -> F64 {
  axes = path.map(attitude => Axes(attitude))
  angles = axes.map(it => it.degrees_from_sun(mission))
  var closest = ceiling
  for angle in angles { closest = min(closest, angle) }
  for to in 1..path.size {
    // The camera can't get nearer by more than the craft turns.
    if angles[to] - axes[to - 1].degrees_to(axes[to]) < closest - 1e-9 {
      closest = min(closest, search_arc(path[to - 1], path[to], mission))
    }
  }

  closest
}

// A short arc has at most one dip, which this closes in on by thirds.
fn search_arc(from: Attitude, to: Attitude, mission: Mission) -> F64 {
  var low = 0.0, high = 1.0
  while high - low > 1e-9 {
    (early, late) = (low + (high - low) / 3.0, high - (high - low) / 3.0)
    is_nearer_early = blend(from, to, early).degrees_from_sun(mission)
      < blend(from, to, late).degrees_from_sun(mission)
    if is_nearer_early { high = late } else { low = early }
  }

  blend(from, to, low).degrees_from_sun(mission)
}

// The attitude that's some share of the way from one to another, though not at an even pace.
fn blend(a: Attitude, b: Attitude, share: F64) -> Axes {
  of_a = 1.0 - share
  of_b = if a.w * b.w + a.x * b.x + a.y * b.y + a.z * b.z < 0.0 { -share } else { share }
  (w, x) = (a.w * of_a + b.w * of_b, a.x * of_a + b.x * of_b)
  (y, z) = (a.y * of_a + b.y * of_b, a.z * of_a + b.z * of_b)
  size = w.hypot(x).hypot(y.hypot(z))
  Axes(Attitude { w: w / size, x: x / size, y: y / size, z: z / size })
}

pub fn Axes.degrees_from_earth(self, mission: Mission) -> F64 {
  degrees_apart(@antenna, overhead(mission.earth_latitude, mission.earth_longitude))
}

pub fn is_earth_behind_moon(mission: Mission, second: Int) -> Bool {
  is_behind_moon(mission, second, overhead(mission.earth_latitude, mission.earth_longitude))
}

pub fn is_sun_behind_moon(mission: Mission, second: Int) -> Bool {
  is_behind_moon(mission, second, overhead(mission.sun_latitude, mission.sun_longitude))
}

// This goes by how wide the Moon looks from the craft, and the textbook's formula for an orbit.
fn is_behind_moon(mission: Mission, second: Int, direction: Triple) -> Bool {
  radius = 1737.4 + F64(mission.altitude)
  along = F64(second) * (4902.8 / radius).sqrt() / radius
  (node, tilt) = (radians(mission.node_longitude), radians(mission.inclination))
  nadir = (
    node.sin() * along.sin() * tilt.cos() - node.cos() * along.cos(),
    -node.cos() * along.sin() * tilt.cos() - node.sin() * along.cos(),
    -along.sin() * tilt.sin(),
  )

  degrees_apart(nadir, direction) <= (1737.4 / radius).asin().to_degrees()
}

fn overhead(latitude: Int, longitude: Int) -> Triple {
  (north, east) = (radians(latitude), radians(longitude))
  (north.cos() * east.cos(), north.cos() * east.sin(), north.sin())
}

fn radians(degrees: Int) -> F64 { F64(degrees) * tau / 360.0 }

fn degrees_apart(a: Triple, b: Triple) -> F64 {
  (chord, diagonal) = (squared_distance(a, b), squared_distance(a, (-b.0, -b.1, -b.2)))
  2.0 * chord.sqrt().atan2(diagonal.sqrt()).to_degrees()
}

fn squared_distance(a: Triple, b: Triple) -> F64 {
  (a.0 - b.0) * (a.0 - b.0) + (a.1 - b.1) * (a.1 - b.1) + (a.2 - b.2) * (a.2 - b.2)
}

test "a third of a turn about the diagonal is 120°, though each axis moves only 90°" {
  cycled = Axes(Attitude { w: 0.5, x: 0.5, y: 0.5, z: 0.5 })
  expect cycled.antenna == (0.0, 1.0, 0.0) and cycled.camera == (1.0, 0.0, 0.0)
  expect Axes(Attitude {}).degrees_to(cycled).is_near(120.0, 1e-9)
}
