// The search behind relief.stet. It only estimates, since flying a plan for each gap and roll would
// take minutes.
import ./attitude { Attitude }
import ./clip { Clip }
import ./detours
import ./flight { Flight }
import ./openings
import ./pace
import ./plan { Plan }
import ./recorder { Shortfall }
import ./review { Review }
import ./spans { Span }
import ./turn { Leg, Route, Turn }

// `in_view` has the seconds with Earth in view, and `sunless` those that have to stay clear of the
// Sun.
data Search {
  flight: read Flight,
  review: read Review,
  shortfall: Shortfall,
  id: Int,
  in_view: List<Span>,
  sunless: List<Span>,
}

// The time from the end of a clip to the next one, or to the end of the timeline.
data Gap { span: Span, next: Clip? }

// A downlink that has all of a gap but its turns. It saves some Mbit of the shortfall, and has a
// margin of some degrees outside the keep-out on its way in, and from its first instant on.
data Fit { clip: Clip, saved: Int, margin_in: F64, margin_on: F64 }

fn Fit.margin(self) -> F64 { min(@margin_in, @margin_on) }

// Downlinks that should lessen a shortfall. Those that save most come first, then the shortest, and
// then those that start as soon as they could.
pub fn downlinks(plan: Plan, flight: Flight, review: Review, shortfall: Shortfall) -> List<Clip> {
  search = Search {
    flight,
    review,
    shortfall,
    id: plan.schedule.unused_id(),
    in_view: openings.in_view(flight.world, :earth, flight.seconds()),
    sunless: spans.flagged(
      List.filled_by(flight.seconds(), it => not spans.covers(review.glare, it))
    ),
  }

  var found = List<((Int, Int, Bool), Clip)>()
  for place, clip in plan.schedule.clips {
    if shortfall == :lost(clip.id) { break }
    next = plan.schedule.clips.get(place + 1)
    span = Span { start: clip.end, end: next?.start else flight.seconds() }
    gap = Gap { span, next }
    fit = search.best_fit(gap) else continue
    for part in search.trimmed(gap, fit) {
      waits = part.start > fit.clip.start and spans.covers(search.in_view, part.start - 1)
      found.push(((-fit.saved, part.span().seconds(), waits), part))
    }
  }

  found.sorted_by(((rank, _)) => rank).map(((_, clip)) => clip)
}

// The roll that saves most, then keeps well clear of the Sun, and then turns least.
fn Search.best_fit(self, gap: Gap) -> Fit? {
  if @saved_by(gap.span) == 0 { return none }
  direct = List
    .filled_by(360, i => Clip { id: @id, target: :earth, start: 0, end: 1, roll: 180 - i })
    .filter_map(draft => @fit(gap, draft))
  var clear = direct.filter(fit => fit.margin() >= 0.0)

  // A detour is worth trying if only the way in spoils a better roll.
  most = clear.map(fit => fit.saved).max() else 0
  for fit in direct {
    if fit.saved <= most or fit.margin_on < 0.0 or fit.clip.roll % 10 != 0 { continue }
    detoured =
      detours.grid(@flight.world).filter_map(detour => @fit(gap, Clip { ..fit.clip, detour }))
    clear.append(detoured.filter(it => it.margin() >= 0.0))
  }

  clear.max_by(fit => {
    comfort = min(fit.margin(), detours.comfortable_margin).floor()
    (fit.saved, comfort, fit.clip.span().seconds())
  })
}

// Fits a downlink with the draft's roll and detour into a gap, if it would save anything.
fn Search.fit(self, gap: Gap, draft: Clip) -> Fit? {
  world = @flight.world
  (from, aimed) = (@flight.attitude(gap.span.start), world.aim(draft, gap.span.start))
  way_in = Route(world, from, draft, gap.span.start)

  // With no clip to follow, the craft holds the downlink's attitude.
  next = gap.next else Clip { ..draft, detour: none }
  way_on = Route(world, aimed, next, gap.span.end)
  clip = try draft.with_times(gap.span.start + way_in.seconds(), gap.span.end - way_on.seconds())
  saved = @saved_by(clip.span())
  if saved == 0 { return none }
  Fit {
    clip,
    saved,
    margin_in: @route_margin(from, way_in, Span { ..gap.span, end: clip.start }, clip),
    margin_on: min(
      @leg_margin(aimed, aimed, clip.span(), 0.0),
      @route_margin(aimed, way_on, Span { ..gap.span, start: clip.end }, next),
    ),
  }
}

// The span runs up to the clip, and has at least the seconds that the route needs.
fn Search.route_margin(self, from: Attitude, route: Route, span: Span, clip: Clip) -> F64 {
  turn = Turn { from, start: span.start, clip, route, missing: 0 }
  corner = span.start + turn.seconds_to_detour()
  (first, last) = (Span { ..span, end: corner }, Span { ..span, start: corner })
  min(
    @leg_margin(from, route.first.goal, first, @rate_of(route.first, first, clip)),
    @leg_margin(route.first.goal, route.last.goal, last, @rate_of(route.last, last, clip)),
  )
}

// A gentle leg fills its span. Even with no seconds to spare, that makes it a little slower.
fn Search.rate_of(self, leg: Leg, span: Span, clip: Clip) -> F64 {
  if not clip.is_gentle or leg.seconds == 0 { return @flight.world.limit() }
  pace.to_degrees(leg.angle) / F64(span.seconds())
}

// How far a leg that starts with the span stays outside the keep-out, in the seconds that had no
// Sun. It never relies on the Moon's shadow.
fn Search.leg_margin(self, from: Attitude, goal: Attitude, span: Span, rate: F64) -> F64 {
  world = @flight.world
  var closest = 180.0
  for part in spans.within(@sunless, span) {
    first = from.toward(goal, rate * F64(part.start - span.start))
    last = from.toward(goal, rate * F64(part.end - span.start))
    closest = min(closest, world.closest_to_sun(first, last))
  }

  closest - F64(world.mission.keep_out)
}

// The shortest part of a fit that saves as much and stays clear of the Sun, and the earliest of
// those. In case flying it shows otherwise, this also gives the shortest that keeps the fit's end.
// That moves no turn, since the craft only waits for a later start.
fn Search.trimmed(self, gap: Gap, fit: Fit) -> List<Clip> {
  var shortest = fit.clip, start = fit.clip.start
  for end in fit.clip.start + 1..=fit.clip.end {
    if @saved_by(Span { start, end }) < fit.saved { continue }
    while @saved_by(Span { start: start + 1, end }) >= fit.saved { start += 1 }
    part = Clip { ..fit.clip, start, end }
    if part.span().seconds() < shortest.span().seconds() and @can_leave(gap, part) {
      shortest = part
    }
  }

  [shortest, Clip { ..fit.clip, start }]
}

// An earlier end starts the next turn sooner, and slows a gentle one. Either can bring new Sun.
fn Search.can_leave(self, gap: Gap, part: Clip) -> Bool {
  next = gap.next else return true
  aimed = @flight.world.aim(part, part.end)
  way_on = Route(@flight.world, aimed, next, next.start)
  @route_margin(aimed, way_on, Span { ..gap.span, start: part.end }, next) >= 0.0
}

// How much of the shortfall is saved by pointing at Earth for a span that's now free. The room that
// it makes lasts until a clip that overflowed fills it, or a later downlink would have made it
// anyway.
fn Search.saved_by(self, span: Span) -> Int {
  recorder = @review.recorder
  sending = spans.within(@in_view, span).sum(pass => @seconds_gained(pass))
  var room = min(sending * recorder.mission.downlink_rate, recorder.tallies[span.start].aboard)
  for step in @flight.steps {
    if step.span.start < span.start { continue }
    tally = recorder.during(step.span)
    filled = min(room, tally.lost)
    if step.activity is :point(clip) and @shortfall == :lost(clip.id) { return filled }
    room = min(room - filled, tally.aboard)
  }

  if @shortfall is :left_aboard { room } else { 0 }
}

// The seconds of sending that new contact adds. If it joins other contact, they lock on just once.
fn Search.seconds_gained(self, pass: Span) -> Int {
  lock_on = @flight.world.mission.lock_on
  joined = @review.contacts.filter(it => it.end == pass.start or it.start == pass.end)
  max(pass.seconds() + spans.total(joined) - lock_on, 0)
    - joined.sum(it => max(it.seconds() - lock_on, 0))
}
