import ./clip { Clip, Second }
import ./mission { Bearing, Mission }
import ./moon { Crater }
import ./schedule { Schedule }

pub fn downlink(id: Int, start: Second, end: Second) -> Clip {
  Clip { id, target: :earth, start, end }
}

pub fn schedule_of(clips: [Clip]) -> Schedule {
  var schedule = Schedule()
  for clip in clips {
    if not schedule.put(clip) { panic("the test's clips overlap") }
  }

  schedule
}

pub fn imaging(id: Int, crater: Crater, start: Second, end: Second) -> Clip {
  Clip { id, target: :crater(crater), start, end }
}

// With Earth along x, a roll of 0° has the camera to the north, and 90° has it to the east.
pub fn rolled(id: Int, start: Second, end: Second, roll: Bearing) -> Clip {
  Clip { ..downlink(id, start, end), roll }
}

// This mission's answers can be worked out by hand. A lap takes 7067.46 s and starts on the line to
// Earth, the craft turns 1° a second, and a downlink with a roll of 90° looks straight at the Sun.
pub const plain = Mission {
  altitude: 100,
  inclination: 90,
  node_longitude: 0,
  orbits: 1,
  sun_latitude: 0,
  sun_longitude: 90,
  earth_latitude: 0,
  earth_longitude: 0,
  turn_rate: 1,
  keep_out: 30,
}
