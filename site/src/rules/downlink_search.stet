// The search behind extra_downlink.stet. It only estimates, since flying a plan for each gap and
// roll would take minutes.
import ./attitude { Attitude }
import ./clip { Clip }
import ./detours
import ./flight { Flight }
import ./mission { Bearing }
import ./openings
import ./plan { Plan }
import ./recorder { Shortfall }
import ./review { Review }
import ./spans { Span }
import ./turn { Route, Sweep, Turn }

// `in_view` has the seconds with Earth in view, and `sunless` those that have to stay clear of the
// Sun.
data Search {
  flight: read Flight,
  review: read Review,
  shortfall: Shortfall,
  id: Int,
  in_view: List<Span>,
  sunless: List<Span>,
}

// The time from the end of a clip to the next one, or to the end of the timeline.
data Gap { span: Span, next: Clip? }

// A downlink that has all of a gap but its turns. It saves some Mbit of the shortfall, and has a
// margin of some degrees outside the keep-out on its way in, and from its first instant on.
data Fit { clip: Clip, saved: Int, margin_in: F64, margin_on: F64 }

fn Fit.margin(self) -> F64 { min(@margin_in, @margin_on) }

// The least of these is the best. A downlink `waits` if it could have had contact any sooner.
data Rank is Ordered { mbit_left: Int, seconds: Int, waits: Bool }

// A detour means trying the whole sky, so that's only done at every so many degrees of roll.
const detour_roll_step = 10

// Downlinks that should lessen a shortfall, best first.
pub fn candidates(plan: Plan, flight: Flight, review: Review, shortfall: Shortfall) -> List<Clip> {
  search = Search {
    flight,
    review,
    shortfall,
    id: plan.schedule.unused_id(),
    in_view: openings.in_view(flight.world, :earth, flight.seconds()),
    sunless: spans.flagged(
      List.filled_by(flight.seconds(), it => not spans.covers(review.glare, it))
    ),
  }

  var found = List<(Rank, Clip)>()
  for place, clip in plan.schedule.clips {
    if shortfall == :lost(clip.id) { break }
    next = plan.schedule.clips.get(place + 1)
    span = Span { start: clip.end, end: next?.start else flight.seconds() }
    gap = Gap { span, next }
    fit = search.best_fit(gap) else continue
    parts = search.parts_of(fit)

    // Flying the shortest may show harm that the estimate missed. So the last part is offered too.
    // It moves no turn, since it keeps the fit's end and the craft only waits for a later start.
    for part in [search.shortest_clear(gap, fit, parts), parts[parts.size - 1]] {
      found.push((search.rank(fit, part), Clip { ..fit.clip, start: part.start, end: part.end }))
    }
  }

  found.sorted_by(((rank, _)) => rank).map(((_, clip)) => clip)
}

fn Search.rank(self, fit: Fit, part: Span) -> Rank {
  Rank {
    mbit_left: @review.recorder.mbit_of(@shortfall) - fit.saved,
    seconds: part.seconds(),
    waits: part.start > fit.clip.start and spans.covers(@in_view, part.start - 1),
  }
}

// The roll that saves most, then keeps well clear of the Sun, and then turns least.
fn Search.best_fit(self, gap: Gap) -> Fit? {
  if @saved_by(gap.span) == 0 { return none }

  // Each roll is tried once, as -180° is the same as 180°. A tie goes to the first, or highest.
  var direct = List<Fit>()
  for roll in reverse -179..=180 {
    draft = @draft(gap, roll) else continue
    direct.push(@fit(gap, draft) else continue)
  }

  var clear = direct.filter(fit => fit.margin() >= 0.0)

  // A detour is worth trying if only the way in spoils a better roll.
  most = clear.map(fit => fit.saved).max() else 0
  for fit in direct {
    if fit.saved <= most or fit.margin_on < 0.0 { continue }
    if fit.clip.roll % detour_roll_step != 0 { continue }

    // One that saves less than the best so far can't be chosen.
    least = clear.map(it => it.saved).max() else 1
    detoured = detours.grid(@flight.world)
      .filter_map(detour => @fit(gap, Clip { ..fit.clip, detour }, least: least))
    clear.append(detoured.filter(it => it.margin() >= 0.0))
  }

  clear.max_by(fit => {
    comfort = min(fit.margin(), detours.comfortable_margin).floor()
    (fit.saved, comfort, fit.clip.span().seconds())
  })
}

// A downlink at some roll that has all of a gap but the turn that follows it.
fn Search.draft(self, gap: Gap, roll: Bearing) -> Clip? {
  whole = Clip { id: @id, target: :earth, start: gap.span.start, end: gap.span.end, roll }
  next = gap.next else return whole
  way_on = Route(@flight.world, @flight.world.aim(whole, whole.start), next, next.start)
  whole.with_times(whole.start, whole.end - way_on.seconds())
}

// Starts a draft as soon as the craft can turn to it, if it would then save at least `least` Mbit.
fn Search.fit(self, gap: Gap, draft: Clip, least: Int = 1) -> Fit? {
  (world, from) = (@flight.world, @flight.attitude(gap.span.start))
  way_in = Route(world, from, draft, gap.span.start)
  clip = try draft.with_times(gap.span.start + way_in.seconds(), draft.end)
  saved = @saved_by(clip.span())
  if saved < least { return none }
  aimed = way_in.last.goal
  held = Sweep { from: aimed, goal: aimed, span: clip.span(), rate: 0.0 }
  Fit {
    clip,
    saved,
    margin_in: @turn_margin(Turn(world, from, gap.span.start, clip)),
    margin_on: min(@margin(held), @margin_leaving(gap, aimed, clip.end)),
  }
}

// The parts of a fit that save as much as it does: one for each end, with the latest start.
fn Search.parts_of(self, fit: Fit) -> List<Span> {
  var parts = List<Span>(), start = fit.clip.start
  for end in fit.clip.start + 1..=fit.clip.end {
    // A later end never saves less, so only the first part's end has to be looked for.
    if parts.is_empty() and @saved_by(Span { start, end }) < fit.saved { continue }
    while @saved_by(Span { start: start + 1, end }) >= fit.saved { start += 1 }
    parts.push(Span { start, end })
  }

  parts
}

// The shortest part that stays clear of the Sun, and the earliest of those. An earlier end starts
// the next turn sooner, and slows a gentle one. Either can bring new Sun.
fn Search.shortest_clear(self, gap: Gap, fit: Fit, parts: [Span]) -> Span {
  aimed = @flight.world.aim(fit.clip, fit.clip.start)
  var shortest = fit.clip.span()
  for part in parts {
    if part.seconds() < shortest.seconds() and @margin_leaving(gap, aimed, part.end) >= 0.0 {
      shortest = part
    }
  }

  shortest
}

// The margin of the turn to the next clip. With no clip to follow, there's no turn to meet the Sun.
fn Search.margin_leaving(self, gap: Gap, from: Attitude, start: Size) -> F64 {
  next = gap.next else return 180.0
  @turn_margin(Turn(@flight.world, from, start, next))
}

fn Search.turn_margin(self, turn: Turn) -> F64 {
  (first, last) = turn.sweeps(@flight.world)
  min(@margin(first), @margin(last))
}

// How far a sweep stays outside the keep-out, in the seconds that had no Sun. It never relies on
// the Moon's shadow.
fn Search.margin(self, sweep: Sweep) -> F64 {
  world = @flight.world
  var closest = 180.0
  for part in spans.within(@sunless, sweep.span) {
    closest =
      min(closest, world.closest_to_sun(sweep.attitude(part.start), sweep.attitude(part.end)))
  }

  closest - F64(world.mission.keep_out)
}

// How much of the shortfall is saved by pointing at Earth for a span that's now free. The room that
// it makes lasts until a clip that overflowed fills it, or a later downlink would have made it
// anyway.
fn Search.saved_by(self, span: Span) -> Int {
  recorder = @review.recorder
  sending = spans.within(@in_view, span).sum(pass => @seconds_gained(pass))
  var room = min(sending * recorder.mission.downlink_rate, recorder.tallies[span.start].aboard)
  first_later = @flight.steps.partition_point(step => step.span.start < span.start)
  for step in @flight.steps[first_later..] {
    tally = recorder.during(step.span)
    filled = min(room, tally.lost)
    if step.activity is :point(clip) and @shortfall == :lost(clip.id) { return filled }
    room = min(room - filled, tally.aboard)
  }

  if @shortfall is :left_aboard { room } else { 0 }
}

// The seconds of sending that new contact adds. If it joins other contact, they lock on just once.
fn Search.seconds_gained(self, pass: Span) -> Int {
  lock_on = @flight.world.mission.lock_on
  joined = @review.contacts.filter(it => it.end == pass.start or it.start == pass.end)
  max(pass.seconds() + spans.total(joined) - lock_on, 0)
    - joined.sum(it => max(it.seconds() - lock_on, 0))
}
