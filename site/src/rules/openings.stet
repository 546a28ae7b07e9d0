// Where Add crater and Add downlink put a new clip.
import ./clip { Clip, Target }
import ./flight { Flight }
import ./pace
import ./placing
import ./plan { Plan }
import ./spans { Span }
import ./turn { can_arrive }
import ./world { World }

const usual_length = 900
const least_length = 180

// A stretch is roomy if it leaves time for a turn of this many degrees on either side.
const typical_turn = 120.0

// A clip that's `found` has its target in view. The next two go by the playhead, and say why.
pub type Placement = found(Clip) | out_of_view(Clip) | no_time_to_turn(Clip) | timeline_full

pub fn place(plan: Plan, target: Target, now: Size) -> Placement {
  claim if result is :found(clip) { sees_throughout(plan, clip, target) }
  claim if result is :out_of_view(_) { not is_ever_free_in_view(plan, target) }
  claim if result is :no_time_to_turn(_) { is_ever_free_in_view(plan, target) }

  draft = Clip { id: plan.schedule.unused_id(), target, start: 0, end: 1 }
  if in_roomy_stretch(plan, draft, now) is some(clip) { return :found(clip) }
  free = free_in_view(plan, target)
  if in_tight_stretch(plan, draft, free, now) is some(clip) { return :found(clip) }
  clip = by_playhead(plan, draft, now) else return :timeline_full
  if free.is_empty() { :out_of_view(clip) } else { :no_time_to_turn(clip) }
}

spec fn sees_throughout(plan: Plan, clip: Clip, target: Target) -> Bool {
  clip.target == target
    and every second in clip.start..clip.end { is_in_view(World(plan.mission), target, second) }
}

spec fn is_ever_free_in_view(plan: Plan, target: Target) -> Bool {
  any second in 0..plan.seconds() { is_free_in_view(plan, target, second) }
}

spec fn is_free_in_view(plan: Plan, target: Target, second: Int) -> Bool {
  is_in_view(World(plan.mission), target, second)
    and every clip in plan.schedule.clips { second < clip.start or clip.end <= second }
}

spec fn lies_in(span: Span, outer: [Span]) -> Bool {
  any it in outer { it.start <= span.start and span.end <= it.end }
}

// This takes the next roomy stretch after `now`, or else an earlier one.
fn in_roomy_stretch(plan: Plan, draft: Clip, now: Size) -> Clip? {
  claim if result is some(clip) { sees_throughout(plan, clip, draft.target) }

  world = World(plan.mission)
  visible = in_view(world, draft.target, plan.seconds())
  open = roomy_time(plan, world).flat_map(free => spans.within(visible, free))
  upcoming = spans.within(open, Span { start: now, end: plan.seconds() })
  prove every span in open { lies_in(span, visible) }
  prove every span in upcoming { lies_in(span, visible) }
  shortest = shortest_opening(world, draft.target, visible)
  opening = try (upcoming + open).first_where(span => span.seconds() >= shortest)
  prove lies_in(opening, visible)
  clip_in(draft, opening, opening.end)
}

fn roomy_time(plan: Plan, world: World) -> List<Span> {
  margin = pace.seconds_for(pace.from_degrees(typical_turn), world.rate)
  spans.flagged(List.filled_by(plan.seconds(), second => is_free(plan, second, margin)))
}

// A high least elevation leaves only brief passes, and then a whole one is enough. Those of two
// laps can differ by a second.
fn shortest_opening(world: World, target: Target, visible: [Span]) -> Int {
  if target is :earth or world.mission.least_elevation == 0 { return least_length }
  min(least_length, (visible.map(span => span.seconds()).max() else 0) - 1)
}

// This times the real turns. It takes the whole of a stretch that `now` is in, since what's left of
// one could be a single second.
fn in_tight_stretch(plan: Plan, draft: Clip, free: [Span], now: Size) -> Clip? {
  claim if result is some(clip) { clip.target == draft.target and lies_in(clip.span(), free) }

  if free.is_empty() { return none }
  flight = Flight(plan)
  open = spans.flagged(List.filled_by(plan.seconds(), second => {
    spans.covers(free, second)
      and cut_for_turns(plan, flight, Clip { ..draft, start: second, end: second + 1 }) is not none
  }))

  upcoming = open.filter(span => span.end > now)
  opening = try (upcoming + open).first()

  // A crater can outrun the craft, so how long the clip may last depends on where it starts.
  stretch = free.first_where(it => it.has(opening.start)) else panic("an opening is in free time")
  cut_for_turns(plan, flight, clip_in(draft, opening, stretch.end))
}

// Ends a new clip in time for the turn that follows. Returns none if the craft can't reach its
// start, or can never leave in time.
fn cut_for_turns(plan: Plan, flight: Flight, clip: Clip) -> Clip? {
  claim if result is some(cut) {
    cut.target == clip.target and cut.start == clip.start and cut.end <= clip.end
  }

  (world, clips) = (flight.world, plan.schedule.clips)
  if clips.last_where(it => it.end <= clip.start) is some(earlier)
      and not can_arrive(world, flight.attitude(earlier.end), earlier.end, clip, clip.start) {
    return none
  }

  later = clips.first_where(it => it.start >= clip.end) else return clip
  var attitude = world.aim(clip, clip.start), latest_end: Int = clip.start
  for end in clip.start + 1..=clip.end {
    attitude = attitude.toward(world.aim(clip, end), world.limit())
    if can_arrive(world, attitude, end, later, later.start) { latest_end = end }
  }

  clip.with_times(clip.start, latest_end)
}

// As near to `now` as there's room, whether or not the target is in view.
fn by_playhead(plan: Plan, draft: Clip, now: Size) -> Clip? {
  for length in [usual_length, least_length] {
    clip = Clip { ..draft, start: 0, end: length }
    if placing.nearest_room(plan.schedule, clip, now, plan.seconds()) is some(placed) {
      return placed
    }
  }

  none
}

// A clip of the usual length, unless it has to end sooner. A downlink starts with its opening, but
// a crater is seen best in the middle of its pass.
fn clip_in(draft: Clip, opening: Span, latest_end: Int) -> Clip {
  claim result.target == draft.target and opening.start <= result.start and result.end <= latest_end

  spare = max(opening.seconds() - usual_length, 0)
  start = opening.start + if draft.target is :earth { 0 } else { spare / 2 }
  Clip { ..draft, start, end: min(start + usual_length, latest_end) }
}

// The stretches that have a target in view and no clip, whether or not there's time to turn.
fn free_in_view(plan: Plan, target: Target) -> List<Span> {
  claim every second in 0..plan.seconds() {
    spans.covers(result, second) == is_free_in_view(plan, target, second)
  }

  world = World(plan.mission)
  spans.flagged(List.filled_by(plan.seconds(), second => {
    is_in_view(world, target, second) and is_free(plan, second, 0)
  }))
}

fn is_free(plan: Plan, second: Int, margin: Int) -> Bool {
  not plan.schedule.clips.any(clip => clip.start - margin <= second < clip.end + margin)
}

pub fn in_view(world: World, target: Target, seconds: Size) -> List<Span> {
  claim every span in result {
    every second in span.start..span.end { is_in_view(world, target, second) }
  }

  spans.flagged(List.filled_by(seconds, second => is_in_view(world, target, second)))
}

// Whether the Moon doesn't hide a target in some second, and a crater's pass isn't too low.
fn is_in_view(world: World, target: Target, second: Int) -> Bool {
  match target {
    :earth => not world.loses_earth_in(second)
    :crater(crater) => world.can_see(crater, second)
  }
}
