import ./helpers { imaging, plain, rolled }

// A turn that starts at 100 s, with the antenna on Earth and the camera to the north.
fn turn_to(clip: Clip) -> Turn {
  world = World(plain)
  Turn(world, world.aim(rolled(1, 0, 100, 0), 100), 100, clip)
}

test "a turn takes its angle over the rate, and misses what the gap lacks" {
  for (start, missing) in [(500, 0), (220, 0), (219, 1), (150, 70), (100, 120)] {
    turn = turn_to(rolled(2, start, 900, -120))
    expect (turn.needed(), turn.missing) == (120, missing)
  }
}

test "clips with the same attitude need no gap" {
  expect turn_to(rolled(2, 100, 900, 0)).needed() == 0
}

test "a detour's legs both count" {
  // This goes the long way round, through the point opposite the Sun: 90° and then 120°.
  turn = turn_to(Clip { ..rolled(2, 300, 900, 150), detour: Detour { sun_angle: 180, bearing: 0 } })
  expect (turn.route.first.seconds, turn.route.last.seconds, turn.missing) == (90, 120, 10)
}

test "starting a crater's clip later by the missing seconds is just enough" {
  missing = turn_to(imaging(2, :plato, 110, 2000)).missing
  expect missing > 1
  expect turn_to(imaging(2, :plato, 110 + missing, 2000)).missing == 0
  expect turn_to(imaging(2, :plato, 109 + missing, 2000)).missing == 1
}
