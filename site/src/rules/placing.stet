// Finds where a clip that's added, dragged or trimmed can go. `limit` is the end of the timeline.
import ./clip { Clip }
import ./schedule { Schedule }

// A drag doesn't trim a clip to less than this many seconds, so that it can be grabbed again.
const shortest_trim = 60

// The part of a clip that's held.
pub type Grip = start | whole | end

// Moves a clip to the free place that's nearest to `start`, past other clips if need be.
pub fn nearest_room(schedule: Schedule, clip: Clip, start: Int, limit: Int) -> Clip? {
  length = clip.span().seconds()
  var starts: List<Int> = [start, 0, limit - length]
  for other in schedule.clips { starts.extend([other.end, other.start - length]) }
  starts
    .filter_map(it => clip.with_times(it, it + length))
    .filter(moved => moved.end <= limit and schedule.has_room_for(moved))
    .min_by(moved => (moved.start - start).abs())
}

// Where one of the schedule's clips ends up when it's dragged by some seconds.
pub fn dragged(schedule: Schedule, clip: Clip, grip: Grip, seconds: Int, limit: Int) -> Clip {
  spare = max(clip.span().seconds() - shortest_trim, 0)
  moved = match grip {
    :whole => nearest_room(schedule, clip, clip.start + seconds, limit)
    :start => {
      start = max(clip.start + min(seconds, spare), earliest_start(schedule, clip))
      clip.with_times(start, clip.end)
    }
    :end => {
      end = min(clip.end + max(seconds, -spare), latest_end(schedule, clip, limit))
      clip.with_times(clip.start, end)
    }
  }

  moved else panic("a clip always fits where it already is")
}

// Starts a clip later. It keeps as much of its length as there's room for, and is none if that's
// nothing.
pub fn delayed(schedule: Schedule, clip: Clip, seconds: Int, limit: Int) -> Clip? {
  clip.with_times(clip.start + seconds, min(clip.end + seconds, latest_end(schedule, clip, limit)))
}

fn earliest_start(schedule: Schedule, clip: Clip) -> Int {
  schedule.clips.last_where(other => other.end <= clip.start)?.end else 0
}

fn latest_end(schedule: Schedule, clip: Clip, limit: Int) -> Int {
  schedule.clips.first_where(other => other.start >= clip.end)?.start else limit
}
