// A second opinion on the geometry. It's worked out by other formulas, such as rotation matrices,
// and calls none of the page's code, so that one slip can't change both.
import ./attitude { Attitude }

type Triple = (F64, F64, F64)

// Where the craft's axes point, which are the columns of its rotation matrix.
pub data Axes { antenna: Triple, side: Triple, camera: Triple }

pub fn Axes.new(attitude: Attitude) -> Axes {
  Attitude { w, x, y, z } = attitude
  Axes {
    antenna: (w * w + x * x - y * y - z * z, 2.0 * (x * y + w * z), 2.0 * (x * z - w * y)),
    side: (2.0 * (x * y - w * z), w * w - x * x + y * y - z * z, 2.0 * (y * z + w * x)),
    camera: (2.0 * (x * z + w * y), 2.0 * (y * z - w * x), w * w - x * x - y * y + z * z),
  }
}

// The whole rotation between two attitudes. For an angle θ about any axis, the squares of how far
// the three axes move add up to 8 sin²(θ/2).
pub fn Axes.degrees_to(self, other: Axes) -> F64 {
  moved = squared_distance(@antenna, other.antenna)
    + squared_distance(@side, other.side)
    + squared_distance(@camera, other.camera)
  2.0 * min(moved / 8.0, 1.0).sqrt().asin().to_degrees()
}

fn squared_distance(a: Triple, b: Triple) -> F64 {
  (a.0 - b.0) * (a.0 - b.0) + (a.1 - b.1) * (a.1 - b.1) + (a.2 - b.2) * (a.2 - b.2)
}

test "a third of a turn about the diagonal is 120°, though each axis moves only 90°" {
  cycled = Axes(Attitude { w: 0.5, x: 0.5, y: 0.5, z: 0.5 })
  expect cycled.antenna == (0.0, 1.0, 0.0) and cycled.camera == (1.0, 0.0, 0.0)
  expect Axes(Attitude {}).degrees_to(cycled).is_near(120.0, 1e-9)
}
