// Finds a good time for a new clip.
import ./clip { Clip, Target }
import ./pace
import ./placing
import ./plan { Plan }
import ./spans { Span }
import ./world { World }

const usual_length = 900
const least_length = 180

// The spans in which the Moon doesn't hide a target, and a crater's pass isn't too low.
pub fn in_view(world: World, target: Target, seconds: Size) -> List<Span> {
  spans.flagged(List.filled_by(seconds, second => match target {
    :earth => not world.loses_earth_in(second)
    :crater(crater) => world.can_see(crater, second)
  }))
}

// A clip in the next free stretch after `now` that has its target in view, or else in an earlier
// one.
pub fn next(plan: Plan, target: Target, now: Size) -> Clip? {
  world = World(plan.mission)
  visible = in_view(world, target, plan.seconds())
  open = free_time(plan, world).flat_map(free => spans.within(visible, free))
  upcoming = spans.within(open, Span { start: now, end: plan.seconds() })
  shortest = shortest_opening(world, target, visible)
  opening = try (upcoming + open).first_where(span => span.seconds() >= shortest)
  length = min(usual_length, opening.seconds())

  // A crater is seen best in the middle of its pass.
  start = opening.start + if target is :earth { 0 } else { (opening.seconds() - length) / 2 }
  Clip { id: plan.schedule.unused_id(), target, start, end: start + length }
}

// A high least elevation leaves only brief passes, and then a whole one is enough. Those of two
// laps can differ by a second.
fn shortest_opening(world: World, target: Target, visible: [Span]) -> Int {
  if target is :earth or world.mission.least_elevation == 0 { return least_length }
  min(least_length, (visible.map(span => span.seconds()).max() else 0) - 1)
}

// A clip as near to `now` as there's room, whether or not its target is in view.
pub fn anywhere(plan: Plan, target: Target, now: Size) -> Clip? {
  for length in [usual_length, least_length] {
    clip = Clip { id: plan.schedule.unused_id(), target, start: 0, end: length }
    if placing.nearest_room(plan.schedule, clip, now, plan.seconds()) is some(placed) {
      return placed
    }
  }

  none
}

// This leaves time for a typical turn on either side of each clip.
fn free_time(plan: Plan, world: World) -> List<Span> {
  margin = pace.seconds_for(pace.from_degrees(120.0), world.rate)
  spans.flagged(List.filled_by(plan.seconds(), second => {
    not plan.schedule.clips.any(clip => clip.start - margin <= second < clip.end + margin)
  }))
}
