import json { Json }
import ./mission { Bearing }
import ./moon { Crater }
import ./spans { Span }

// A day is longer than the most laps of the highest orbit.
pub type Second = Int where 0 <= it <= 86_400
pub type SunAngle = Int where 0 <= it <= 180

// A clip points the camera at a crater, or the antenna at Earth.
pub type Target = crater(Crater) | earth
pub Target is Json

// A place in the sky that the camera passes through, in degrees from the Sun and around it.
pub data Detour is Json { sun_angle: SunAngle, bearing: Bearing }

// `roll` is about the instrument that's aimed. `detour` and `is_gentle` belong to the turn that
// leads to this clip. `is_urgent` sends a crater's pictures before all others, and means nothing
// for a downlink.
pub data Clip is Json {
  key id: Int,
  target: Target,
  start: Second,
  end: Second,
  roll: Bearing = 0,
  detour: Detour? = none,
  is_urgent: Bool = false,
  is_gentle: Bool = false,
} where start < end

pub fn Target.label(self) -> Text {
  match self {
    :crater(crater) => crater.label
    :earth => "Earth"
  }
}

pub fn Clip.title(self) -> Text {
  if @target is :earth { "Downlink to Earth" } else { "Image {@target.label()}" }
}

pub fn Clip.has_urgent_pictures(self) -> Bool { @is_urgent and @target is :crater(_) }
pub fn Clip.span(self) -> Span { Span { start: @start, end: @end } }

// Returns none if no clip could have these times.
pub fn Clip.with_times(self, start: Int, end: Int) -> Clip? {
  if start >= end { return none }
  Clip { ..self, start: try Second.of(start), end: try Second.of(end) }
}
