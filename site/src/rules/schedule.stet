import json { Json }
import ./clip { Clip }

// The clips are in order of time, no two overlap, and no two share an id.
pub type Schedule { pub readonly clips: List<Clip> }
  // allow(slow-guard): A plan is made by hand, and has dozens of clips.
  claim every later in 0..@clips.size {
    every earlier in 0..later {
      @clips[earlier].end <= @clips[later].start and @clips[earlier].id != @clips[later].id
    }
  }

pub Schedule is Json

pub fn Schedule.new() -> Schedule { Schedule { clips: [] } }
pub fn Schedule.get(self, id: Int) -> Clip? { @clips.first_where(clip => clip.id == id) }
pub fn Schedule.end(self) -> Int { @clips.last()?.end else 0 }

pub fn Schedule.unused_id(self) -> Int {
  var id = 1
  while @get(id) is not none { id += 1 }
  id
}

// A clip is never in its own way.
pub fn Schedule.has_room_for(self, clip: Clip) -> Bool {
  @clips.all(other => other.id == clip.id or other.end <= clip.start or clip.end <= other.start)
}

// Adds a clip, or replaces the one that has its id. Returns false if it would overlap another.
pub fn Schedule.put(edit self, clip: Clip) -> Bool {
  claim result == every other in old @clips {
    other.id == clip.id or max(other.start, clip.start) >= min(other.end, clip.end)
  }

  claim if result { @clips.has(clip) } else { identical(self, old self) }
  claim every other in old @clips { other.id == clip.id or @clips.has(other) }
  claim every other in @clips { other == clip or (old @clips).has(other) }

  if not @has_room_for(clip) { return false }
  @remove(clip.id)
  place = @clips.find_where(other => other.start >= clip.end) else @clips.size
  @clips.insert(place, clip)
  true
}

pub fn Schedule.remove(edit self, id: Int) {
  claim every clip in @clips { clip.id != id and (old @clips).has(clip) }
  claim every clip in old @clips { clip.id == id or @clips.has(clip) }

  if @clips.find_where(clip => clip.id == id) is some(place) { _ = @clips.remove(place) }
}
