import ./reference { Axes }
import ./vector { Compass }

// Steps of 15° often give attitudes that are equal, opposite or at right angles.
data Angles { latitude: i8, longitude: i8, roll: i8 }

fn Angles.compass(self) -> Compass { Compass.at(F64(@latitude) * 15.0, F64(@longitude) * 15.0) }
fn Angles.camera(self) -> Vector { @compass().direction(90.0, F64(@roll) * 15.0) }
fn Angles.attitude(self) -> Attitude { Attitude.facing(@compass().up, @camera()) }

test "the antenna and the camera point where they were put" (angles: Angles) {
  expect angles.attitude().antenna().degrees_to(angles.compass().up) < 1e-9
  expect angles.attitude().camera().degrees_to(angles.camera()) < 1e-9
}

test "a roll counts as turning, though the camera stays put" {
  rolled = Attitude.facing(Vector { y: 1.0 }, camera_axis)
  expect Attitude {}.degrees_to(rolled).is_near(90.0, 1e-9)
  expect rolled.w.is_near(0.5.sqrt(), 1e-12) and rolled.z.is_near(0.5.sqrt(), 1e-12)
}

test "a rotation measures the same as it does by matrices" (a: Angles, b: Angles) {
  by_matrices = Axes(a.attitude()).degrees_to(Axes(b.attitude()))

  // The matrices' arc sine loses half its digits at a half turn.
  tolerance = if by_matrices < 179.0 { 1e-9 } else { 1e-5 }
  expect (a.attitude().degrees_to(b.attitude()) - by_matrices).abs() < tolerance
}

test "a step goes straight for its goal, and no farther than it may" (
  a: Angles,
  b: Angles,
  most: u8,
) {
  (from, goal) = (a.attitude(), b.attitude())
  whole = from.degrees_to(goal)
  step = min(F64(most), whole)
  reached = from.toward(goal, F64(most))
  expect whole <= 180.0 + 1e-9
  expect (from.degrees_to(reached) - step).abs() < 1e-9
  expect (reached.degrees_to(goal) - (whole - step)).abs() < 1e-9
}

test "swinging the camera adds no roll" (a: Angles, b: Angles) {
  swung = a.attitude().with_camera(b.camera())
  expect swung.camera().degrees_to(b.camera()) < 1e-9
  expect (a.attitude().degrees_to(swung) - a.camera().degrees_to(b.camera())).abs() < 1e-9
}
