test "a detour reads back from its place on the map" (detour: Detour) {
  expect (place_detour(detour_at(place_detour(detour))) - place_detour(detour)).length() < 1e-9
}

test "a line through the point opposite the Sun goes round the rim" {
  sun = Compass.at(0.0, 0.0)
  points = curve(sun, [sun.direction(179.5, 90.0), sun.direction(179.5, -90.0)])
  for i in 1..points.size { expect ((points[i - 1] + points[i]) / 2.0).length() > 179.0 }
}
