import ./helpers { imaging, plain, rolled }

test "a clip's instrument points at its target" (mission: Mission, clip: Clip, second: u16) {
  world = World(mission)
  attitude = world.aim(clip, second)
  error = match clip.target {
    :earth => attitude.antenna().degrees_to(mission.earth().up)
    :crater(crater) =>
      attitude.camera().degrees_to(crater.position() - world.orbit.position(second))
  }

  expect error < 1e-9
}

test "rolling a downlink swings the camera" {
  world = World(plain)
  expect world.sun_angle(world.aim(rolled(1, 0, 9, 20), 0)).is_near(70.0, 1e-9)
}

test "with no roll, the antenna faces along the track over a crater" {
  world = World(plain)
  heading = world.orbit.position(5301) - world.orbit.position(5300)
  expect world.aim(imaging(1, :shackleton, 0, 9), 5300).antenna().degrees_to(heading) < 5.0
}
