// The buttons Add a detour and Find a safe detour.
import ./attitude { Attitude }
import ./clip { Clip, Detour }
import ./flight { fly_flat_out }
import ./track { Track }
import ./turn { Route, Turn }
import ./world { World }

// A suggestion stays this many degrees outside the keep-out if it can, to survive small edits.
pub const comfortable_margin = 3.0

// The quickest detour on a grid of the sky that keeps the camera out of the Sun for the whole turn.
// It never relies on the Moon's shadow.
pub fn suggest(world: World, turn: Turn) -> Detour? {
  keep_out = F64(world.mission.keep_out)
  room = min(world.sun_angle(turn.from), world.sun_angle(turn.route.last.goal)) - keep_out
  if room < 0.0 { return none }
  least_angle = keep_out + min(comfortable_margin, room / 2.0)
  options = grid(world)
    .map(detour => Clip { ..turn.clip, detour })
    .map(clip => (clip, Route(world, turn.from, clip, turn.overrun().end)))
    .sorted_by(((_, route)) => route.seconds())
  for (clip, route) in options {
    if not looks_clear(world, turn.from, route, least_angle) { continue }
    if stays_clear(world, Turn(world, turn.from, turn.start, clip), least_angle) {
      return clip.detour
    }
  }

  none
}

pub fn grid(world: World) -> List<Detour> {
  var detours = List<Detour>()
  for sun_angle in world.mission.keep_out + 5..180 by 10 {
    for bearing in -180..180 by 20 { detours.push(Detour { sun_angle, bearing }) }
  }

  detours
}

// A few glances along each leg rule out most options, which saves flying them.
fn looks_clear(world: World, from: Attitude, route: Route, least_angle: F64) -> Bool {
  (corner, goal) = (route.first.goal, route.last.goal)
  for degrees in 10..180 by 10 {
    if world.sun_angle(from.toward(corner, F64(degrees))) < least_angle { return false }
    if world.sun_angle(corner.toward(goal, F64(degrees))) < least_angle { return false }
  }

  true
}

// An option is flown along the real turn's path, so that the flight's own check agrees. A gentle
// turn has the same path, and could have hours of seconds to check.
fn stays_clear(world: World, turn: Turn, least_angle: F64) -> Bool {
  var track = Track(turn.from, world.limit())
  fly_flat_out(edit track, turn, turn.needed())
  for second in 0..track.seconds() {
    (from, to) = (track.attitudes[second], track.attitudes[second + 1])
    if world.closest_to_sun(from, to) < least_angle { return false }
  }

  true
}
