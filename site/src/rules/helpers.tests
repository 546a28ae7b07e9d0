import ./clip { Clip, Second }
import ./schedule { Schedule }

pub fn downlink(id: Int, start: Second, end: Second) -> Clip {
  Clip { id, target: :earth, start, end }
}

pub fn schedule_of(clips: [Clip]) -> Schedule {
  var schedule = Schedule()
  for clip in clips {
    if not schedule.put(clip) { panic("the test's clips overlap") }
  }

  schedule
}
