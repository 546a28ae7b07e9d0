test "the Moon hides only what's behind its disc" {
  earth = Vector { x: 1.0 }
  expect hides(Vector { x: -2000.0 }, earth)
  expect hides(Vector { x: -1000.0, z: 1737.0 }, earth)
  expect not hides(Vector { x: -1000.0, z: 1738.0 }, earth)
  expect not hides(Vector { x: 2000.0 }, earth)
}

test "a view is blocked just when walking along it goes underground" (
  from: (i8, i8),
  to: (i8, i8),
) {
  position = Compass.at(F64(from.0) * 7.0, F64(from.1) * 11.0).up * 2200.0
  direction = Compass.at(F64(to.0) * 13.0, F64(to.1) * 17.0).up
  var lowest = position.length()
  for step in 0..2200 {
    lowest = min(lowest, (position + direction * F64(step)).length())
  }

  expect hides(position, direction) == (lowest < 1737.4) or (lowest - 1737.4).abs() < 1e-4
}

test "elevation is 90° overhead and negative below the horizon" {
  site = Vector { x: radius }
  expect elevation(Vector { x: 2000.0 }, site) == 90.0
  expect elevation(Vector { x: radius + 100.0, y: 100.0 }, site).is_near(45.0, 1e-9)
  expect elevation(Vector { y: 2000.0 }, site) < 0.0
}
