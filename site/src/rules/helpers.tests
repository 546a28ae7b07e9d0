import ./clip { Clip, Detour, Second, Target }
import ./flight { Flight }
import ./mission { Bearing, Mission }
import ./moon { Crater }
import ./plan { Plan }
import ./review { Review }
import ./sample
import ./schedule { Schedule }
import ./spans

pub fn downlink(id: Int, start: Second, end: Second) -> Clip {
  Clip { id, target: :earth, start, end }
}

pub fn schedule_of(clips: [Clip]) -> Schedule {
  var schedule = Schedule()
  for clip in clips {
    if not schedule.put(clip) { panic("the test's clips overlap") }
  }

  schedule
}

pub fn imaging(id: Int, crater: Crater, start: Second, end: Second) -> Clip {
  Clip { id, target: :crater(crater), start, end }
}

// With Earth along x, a roll of 0° has the camera to the north, and 90° has it to the east.
pub fn rolled(id: Int, start: Second, end: Second, roll: Bearing) -> Clip {
  Clip { ..downlink(id, start, end), roll }
}

pub fn gentle(clip: Clip) -> Clip { Clip { ..clip, is_gentle: true } }

// Two of the sample's passes, for plans that have its orbit.
pub const plato = imaging(1, :plato, 600, 2000)
pub const tycho = imaging(2, :tycho, 7600, 8600)

pub fn sample_with(mission: Mission) -> Plan { Plan { ..sample.plan(), mission } }

// The sample, with a gentle turn to one of its clips.
pub fn gentle_sample(id: Int, detour: Detour? = none) -> Plan {
  clip = sample.plan().schedule.get(id) else panic("the sample has no such clip")
  sample.plan().with_clip(Clip { ..gentle(clip), detour }) else panic("it has the same times")
}

// This mission's answers can be worked out by hand. A lap takes 7067.46 s and starts on the line to
// Earth, the craft turns 1° a second, and a downlink with a roll of 90° looks straight at the Sun.
pub const plain = Mission {
  altitude: 100,
  inclination: 90,
  node_longitude: 0,
  orbits: 1,
  sun_latitude: 0,
  sun_longitude: 90,
  earth_latitude: 0,
  earth_longitude: 0,
  turn_rate: 1,
  keep_out: 30,
}

pub fn plan_of(clips: [Clip], mission: Mission = plain) -> Plan {
  Plan { mission, schedule: schedule_of(clips) }
}

pub fn review_of(plan: Plan) -> Review { Review(Flight(plan)) }

// This goes second by second, so that it shares nothing with the check in harm.stet.
pub fn expect_contact_and_imaging_kept(before: Review, after: Review) {
  for second in 0..max(before.recorder.seconds(), after.recorder.seconds()) {
    expect spans.covers(after.contacts, second) >= spans.covers(before.contacts, second)
    expect spans.covers(after.imaging, second) >= spans.covers(before.imaging, second)
  }
}

// A high least elevation would leave most generated plans with no pass at all.
pub fn with_low_elevation(mission: Mission) -> Mission {
  Mission { ..mission, least_elevation: mission.least_elevation % 20 }
}

// A generated clip, whose times are counted from the one before it.
pub data Sketch {
  gap: u8,
  length: u8,
  target: Target,
  roll: Bearing,
  detour: Detour?,
  is_gentle: Bool,
}

// One lap and six clips keep a generated flight quick to fly.
pub fn sketched(mission: Mission, sketches: [Sketch]) -> Plan {
  var clips = List<Clip>()
  for id, sketch in sketches[..min(sketches.size, 6)] {
    start = (clips.last()?.end else 0) + Int(sketch.gap) * 5
    end = start + 1 + Int(sketch.length) * 10
    clips.push(Clip {
      id,
      target: sketch.target,
      start,
      end,
      roll: sketch.roll,
      detour: sketch.detour,
      is_gentle: sketch.is_gentle,
    })
  }

  plan_of(clips, Mission { ..mission, orbits: 1 })
}
