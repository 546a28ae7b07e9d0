import ../rules/helpers { plain }
import ../rules/mission { Bearing, Latitude }
import ./fills { Fill }

test "from Earth, north is up and east is to the right" {
  lens = Lens { eye: Compass.at(0.0, 0.0), scale: 0.1 }
  expect lens.project(Vector { x: 900.0, y: 200.0, z: 500.0 }).pair() == "20.0,-50.0"
  expect lens.faces(Vector { x: 1.0 }) and not lens.faces(Vector { x: -1.0 })
}

test "beside the craft, the ground is below and the craft flies to the right" (second: u16) {
  orbit = Orbit(plain)
  lens = Lens.on_craft(orbit, second, Viewpoint { tilt: 20.0, spin: 0.0 })
  expect lens.project(orbit.position(second)).length() < 1e-6
  expect lens.project(orbit.position(Int(second) + 10)).x > 1.0
  expect lens.project(Vector {}).y > 200.0
}

// Checks ground all over the near side, apart from any that's right on the cap's edge.
fn expect_cap(lens: Lens, center: Vector, angle: F64) {
  cap = Fill(lens.cap(center, angle))
  for ground in [5.0, 30.0, 55.0, 75.0].flat_map(it => lens.eye.ring(it, 9)) {
    depth = angle - ground.degrees_to(center)
    if depth.abs() > 2.0 {
      expect cap.has(lens.project(ground * moon.radius)) == (depth > 0.0)
    }
  }
}

test "a cap covers just the ground within its angle, from any view" (
  tilt: Latitude,
  spin: Bearing,
  off_axis: u8,
  bearing: Bearing,
  drawn: u8,
) {
  set_time_limit(120s)
  lens = Lens { eye: Compass.at(F64(tilt), F64(spin)), scale: 0.1 }

  // Which side is the cap's is hardest to tell when its edge runs by the very back of the Moon.
  for from_back in [0.0, 90.0, 180.0, F64(off_axis % 181)] {
    center = lens.eye.direction(180.0 - from_back, F64(bearing))
    for angle in [90.0, from_back - 0.02, from_back, from_back + 0.02, F64(drawn % 180)] {
      if 1.0 <= angle <= 179.0 { expect_cap(lens, center, angle) }
    }
  }
}
