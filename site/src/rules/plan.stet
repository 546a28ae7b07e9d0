import json { Json }
import ./clip { Clip }
import ./mission { Mission }
import ./orbit { Orbit }
import ./schedule { Schedule }

// All that a person edits. Everything else is worked out from this.
pub data Plan is Json { mission: Mission, schedule: Schedule }

// The timeline stretches to the last clip, so that a lower orbit or fewer laps never hides one.
pub fn Plan.seconds(self) -> Size {
  spec last_lap_end = Orbit(@mission).second_after(F64(@mission.orbits))
  claim last_lap_end <= result and every clip in @schedule.clips { clip.end <= result }
  claim result == last_lap_end or result == (@schedule.clips.last()?.end else 0)

  max(Orbit(@mission).second_after(F64(@mission.orbits)), @schedule.end())
}

// Returns none if the clip would overlap another.
pub fn Plan.with_clip(self, clip: Clip) -> Plan? {
  claim (result is none) == any other in @schedule.clips {
    other.id != clip.id and max(other.start, clip.start) < min(other.end, clip.end)
  }

  // Nothing changes but that clip.
  claim if result is some(placed) {
    placed.mission == @mission
      and placed.schedule.clips.has(clip)
      and every other in @schedule.clips { other.id == clip.id or placed.schedule.clips.has(other) }
      and every other in placed.schedule.clips { other == clip or @schedule.clips.has(other) }
  }

  var changed = self
  if changed.schedule.put(clip) { changed } else { none }
}
