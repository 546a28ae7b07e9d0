import ../rules/mission { Mission }
import ./fills { Fill }

test "a detour reads back from its place on the map" (detour: Detour) {
  expect (place_detour(detour_at(place_detour(detour))) - place_detour(detour)).length() < 1e-9
}

test "a line through the point opposite the Sun goes round the rim" {
  sun = Compass.at(0.0, 0.0)
  points = curve(sun, [sun.direction(179.5, 90.0), sun.direction(179.5, -90.0)])
  for i in 1..points.size { expect ((points[i - 1] + points[i]) / 2.0).length() > 179.0 }
}

// The seconds of a lap on either side of the Moon's edge crossing some direction.
fn crossings(world: World, direction: Vector) -> List<Int> {
  hidden = spans.flagged(List.filled_by(world.orbit.second_after(1.0), second => {
    moon.hides(world.orbit.position(second), direction)
  }))

  hidden.flat_map(span => [span.start - 1, span.start, span.end - 1, span.end])
}

test "the map shades just the directions that the Moon hides" (mission: Mission, drawn: u16) {
  set_time_limit(120s)

  // Which side is the Moon's is hardest to tell as its edge crosses the map's center or rim.
  world = World(mission)
  for second in crossings(world, world.sun.up) + crossings(world, -world.sun.up) + [Int(drawn)] {
    (shaded, position) = (Fill(moon_outline(world, second)), world.orbit.position(second))
    half_width = (moon.radius / position.length()).asin().to_degrees()
    for direction in [1.0, 45.0, 90.0, 135.0, 175.0].flat_map(angle => world.sun.ring(angle, 7)) {
      depth = half_width - direction.degrees_to(-position)
      if depth.abs() > 1.0 {
        expect shaded.has(place(world.sun, direction)) == (depth > 0.0)
      }
    }
  }
}
