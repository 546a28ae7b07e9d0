test "latitude runs north and longitude runs east" {
  expect Compass.at(0.0, 0.0).up.degrees_to(Vector { x: 1.0 }) < 1e-9
  expect Compass.at(0.0, 90.0).up.degrees_to(Vector { y: 1.0 }) < 1e-9
  expect Compass.at(90.0, 0.0).up.degrees_to(Vector { z: 1.0 }) < 1e-9
  expect Compass.at(0.0, 0.0).north.degrees_to(Vector { z: 1.0 }) < 1e-9
}

test "an angle and a bearing read back from their direction" (latitude: i8, longitude: i8) {
  compass = Compass.at(F64(latitude), F64(longitude))
  direction = compass.direction(50.0, -110.0)
  expect direction.degrees_to(compass.up).is_near(50.0, 1e-9)
  expect compass.bearing_of(direction).is_near(-110.0, 1e-9)
}
