fn polar() -> Orbit {
  Orbit(Mission { altitude: 100, inclination: 90, node_longitude: 0 })
}

test "a 100 km orbit takes the well-known 118 minutes" { expect polar().second_after(1.0) == 7067 }

test "a polar orbit starts over its node and heads north" {
  expect (polar().position(0) - Vector { x: 1837.4 }).length() < 1e-6
  expect (polar().position_after(0.25) - Vector { z: 1837.4 }).length() < 1e-6
}

test "an orbit with no inclination heads east" {
  orbit = Orbit(Mission { inclination: 0, node_longitude: 90 })
  expect orbit.position_after(0.25).degrees_to(Vector { x: -1.0 }) < 1e-9
}

test "the south pole passes below three quarters of the way through each lap" {
  pole = Vector { z: -moon.radius }
  expect polar().closest_approach(pole, 0) == 5301
  expect polar().closest_approach(pole, 1) == 12368
  expect polar().highest_elevation(pole) > 89.0
  expect polar().highest_elevation(Vector { y: moon.radius }) < 0.0
}
