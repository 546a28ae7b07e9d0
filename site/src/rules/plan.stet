import json { Json }
import ./clip { Clip }
import ./mission { Mission }
import ./orbit { Orbit }
import ./schedule { Schedule }

// All that a person edits. Everything else is worked out from this.
pub data Plan is Json { mission: Mission, schedule: Schedule }

// The timeline stretches to the last clip, so that a lower orbit or fewer laps never hides one.
pub fn Plan.seconds(self) -> Size {
  claim every clip in @schedule.clips { clip.end <= result }

  max(Orbit(@mission).second_after(F64(@mission.orbits)), @schedule.end())
}

// Returns none if the clip would overlap another.
pub fn Plan.with_clip(self, clip: Clip) -> Plan? {
  var changed = self
  if changed.schedule.put(clip) { changed } else { none }
}
