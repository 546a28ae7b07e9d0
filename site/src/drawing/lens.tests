import ../rules/helpers { plain }

test "from Earth, north is up and east is to the right" {
  lens = Lens { eye: Compass.at(0.0, 0.0), scale: 0.1 }
  expect lens.project(Vector { x: 900.0, y: 200.0, z: 500.0 }).pair() == "20.0,-50.0"
  expect lens.faces(Vector { x: 1.0 }) and not lens.faces(Vector { x: -1.0 })
}

test "beside the craft, the ground is below and the craft flies to the right" (second: u16) {
  orbit = Orbit(plain)
  lens = Lens.on_craft(orbit, second, Viewpoint { tilt: 20.0, spin: 0.0 })
  expect lens.project(orbit.position(second)).length() < 1e-6
  expect lens.project(orbit.position(Int(second) + 10)).x > 1.0
  expect lens.project(Vector {}).y > 200.0
}
