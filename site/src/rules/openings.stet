// Finds a good time for a new clip.
import ./clip { Clip, Target }
import ./flight { Flight }
import ./pace
import ./placing
import ./plan { Plan }
import ./spans { Span }
import ./turn { can_arrive }
import ./world { World }

const usual_length = 900
const least_length = 180

// Whether the Moon doesn't hide a target in some second, and a crater's pass isn't too low.
fn is_in_view(world: World, target: Target, second: Int) -> Bool {
  match target {
    :earth => not world.loses_earth_in(second)
    :crater(crater) => world.can_see(crater, second)
  }
}

pub fn in_view(world: World, target: Target, seconds: Size) -> List<Span> {
  claim every span in result {
    every second in span.start..span.end { is_in_view(world, target, second) }
  }

  spans.flagged(List.filled_by(seconds, second => is_in_view(world, target, second)))
}

// The stretches that have a target in view and no clip, whether or not there's time to turn.
pub fn free_in_view(plan: Plan, target: Target) -> List<Span> {
  claim every second in 0..plan.seconds() {
    spans.covers(result, second)
      == (is_in_view(World(plan.mission), target, second)
        and every clip in plan.schedule.clips { second < clip.start or clip.end <= second })
  }

  world = World(plan.mission)
  spans.flagged(List.filled_by(plan.seconds(), second => {
    is_in_view(world, target, second) and is_free(plan, second, 0)
  }))
}

spec fn sees_throughout(plan: Plan, clip: Clip, target: Target) -> Bool {
  clip.target == target
    and every second in clip.start..clip.end { is_in_view(World(plan.mission), target, second) }
}

spec fn lies_in(span: Span, outer: [Span]) -> Bool {
  any it in outer { it.start <= span.start and span.end <= it.end }
}

// A clip that has its target in view, in a roomy stretch if there is one, and otherwise in any that
// has time for both turns.
pub fn next(plan: Plan, target: Target, now: Size) -> Clip? {
  claim if result is some(clip) { sees_throughout(plan, clip, target) }

  roomy = next_roomy(plan, target, now)
  if roomy is none { next_tight(plan, target, now) } else { roomy }
}

// This takes the next roomy stretch after `now`, or else an earlier one.
fn next_roomy(plan: Plan, target: Target, now: Size) -> Clip? {
  claim if result is some(clip) { sees_throughout(plan, clip, target) }

  world = World(plan.mission)
  visible = in_view(world, target, plan.seconds())
  open = roomy_time(plan, world).flat_map(free => spans.within(visible, free))
  upcoming = spans.within(open, Span { start: now, end: plan.seconds() })
  prove every span in open { lies_in(span, visible) }
  prove every span in upcoming { lies_in(span, visible) }
  shortest = shortest_opening(world, target, visible)
  opening = try (upcoming + open).first_where(span => span.seconds() >= shortest)
  prove lies_in(opening, visible)
  clip_in(plan, target, opening)
}

// This times the real turns. It takes the whole of a stretch that `now` is in, since what's left of
// one could be a single second.
fn next_tight(plan: Plan, target: Target, now: Size) -> Clip? {
  claim if result is some(clip) { sees_throughout(plan, clip, target) }

  free = free_in_view(plan, target)
  if free.is_empty() { return none }
  flight = Flight(plan)
  draft = Clip { id: plan.schedule.unused_id(), target, start: 0, end: 1 }
  open = spans.flagged(List.filled_by(plan.seconds(), second => {
    spans.covers(free, second)
      and cut_for_turns(plan, flight, Clip { ..draft, start: second, end: second + 1 }) is not none
  }))

  upcoming = open.filter(span => span.end > now)
  start = clip_in(plan, target, try (upcoming + open).first()).start

  // A crater can outrun the craft, so how long the clip may last depends on where it starts.
  stretch = free.first_where(span => span.has(start)) else panic("an opening is in free time")
  cut_for_turns(plan, flight, Clip { ..draft, start, end: min(start + usual_length, stretch.end) })
}

// A crater is seen best in the middle of its pass.
fn clip_in(plan: Plan, target: Target, opening: Span) -> Clip {
  claim result.target == target and opening.start <= result.start and result.end <= opening.end

  length = min(usual_length, opening.seconds())
  start = opening.start + if target is :earth { 0 } else { (opening.seconds() - length) / 2 }
  Clip { id: plan.schedule.unused_id(), target, start, end: start + length }
}

// Ends a new clip in time for the turn that follows. Returns none if the craft can't reach its
// start, or can never leave in time.
fn cut_for_turns(plan: Plan, flight: Flight, clip: Clip) -> Clip? {
  claim if result is some(cut) {
    cut.target == clip.target and cut.start == clip.start and cut.end <= clip.end
  }

  (world, clips) = (flight.world, plan.schedule.clips)
  if clips.last_where(it => it.end <= clip.start) is some(earlier)
      and not can_arrive(world, flight.attitude(earlier.end), earlier.end, clip, clip.start) {
    return none
  }

  later = clips.first_where(it => it.start >= clip.end) else return clip
  var attitude = world.aim(clip, clip.start), latest_end: Int = clip.start
  for end in clip.start + 1..=clip.end {
    attitude = attitude.toward(world.aim(clip, end), world.limit())
    if can_arrive(world, attitude, end, later, later.start) { latest_end = end }
  }

  clip.with_times(clip.start, latest_end)
}

// A high least elevation leaves only brief passes, and then a whole one is enough. Those of two
// laps can differ by a second.
fn shortest_opening(world: World, target: Target, visible: [Span]) -> Int {
  if target is :earth or world.mission.least_elevation == 0 { return least_length }
  min(least_length, (visible.map(span => span.seconds()).max() else 0) - 1)
}

// A clip as near to `now` as there's room, whether or not its target is in view.
pub fn anywhere(plan: Plan, target: Target, now: Size) -> Clip? {
  for length in [usual_length, least_length] {
    clip = Clip { id: plan.schedule.unused_id(), target, start: 0, end: length }
    if placing.nearest_room(plan.schedule, clip, now, plan.seconds()) is some(placed) {
      return placed
    }
  }

  none
}

// This leaves time for a typical turn on either side of each clip.
fn roomy_time(plan: Plan, world: World) -> List<Span> {
  margin = pace.seconds_for(pace.from_degrees(120.0), world.rate)
  spans.flagged(List.filled_by(plan.seconds(), second => is_free(plan, second, margin)))
}

fn is_free(plan: Plan, second: Int, margin: Int) -> Bool {
  not plan.schedule.clips.any(clip => clip.start - margin <= second < clip.end + margin)
}
