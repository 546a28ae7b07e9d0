import ./attitude { Attitude, degrees_between }
import ./clip { Clip, Detour }
import ./pace { Microdegrees, Rate }
import ./spans { Span }
import ./vector { Vector }
import ./world { World }

// A rotation about one axis, and the seconds that it needs at the craft's limit.
pub data Leg { goal: Attitude, angle: Microdegrees, seconds: Size }

// The first leg goes to the detour, and is empty if there's none.
pub data Route { first: Leg, last: Leg }

// A turn begins as soon as the clip before it ends, at `start`, and leads to `clip`. If the gap is
// too short, the turn doesn't hurry. It runs on past the clip's start by the `missing` seconds.
pub data Turn { from: Attitude, start: Size, clip: Clip, route: Route, missing: Size }

// The gap would be long enough for both legs with the missing seconds added, and not with any
// fewer.
pub spec fn Turn.is_timed_in(self, world: World) -> Bool {
  on_time = @clip.start + @missing
  identical(@route, Route(world, @from, @clip, on_time))
    and @route.first.is_timed_at(world.rate)
    and @route.last.is_timed_at(world.rate)
    and @start + @route.first.seconds + @route.last.seconds <= on_time
    and every arrival in @clip.start..on_time {
      route = Route(world, @from, @clip, arrival)
      @start + route.first.seconds + route.last.seconds > arrival
    }
}

// A crater slides by while the craft is late, so each later arrival has a route of its own.
pub fn Turn.new(world: World, from: Attitude, start: Size, clip: Clip) -> Turn {
  claim identical(result.from, from) and result.start == start and result.clip == clip
  claim result.is_timed_in(world)

  // This ends, since no route is longer than two half turns.
  var arrival: Int = clip.start, route = Route(world, from, clip, clip.start)
  while route.seconds() > arrival - start {
    invariant identical(route, Route(world, from, clip, arrival))

    arrival += 1
    route = Route(world, from, clip, arrival)
  }

  Turn { from, start, clip, route, missing: arrival - clip.start }
}

pub fn can_arrive(world: World, from: Attitude, start: Int, clip: Clip, arrival: Int) -> Bool {
  Route(world, from, clip, arrival).seconds() <= arrival - start
}

pub fn Turn.title(self) -> Text { "Turn to {@clip.target.label()}" }
pub fn Turn.gap(self) -> Int { @clip.start - @start }

pub fn Turn.needed(self) -> Int {
  if @missing > 0 { @gap() + @missing } else { @route.seconds() }
}

// A gentle turn is spread over its gap, unless the gap is too short or there's no rotation to make.
pub fn Turn.is_spread(self) -> Bool { @clip.is_gentle and @missing == 0 and @needed() > 0 }

// How long the turn takes, if it isn't given up.
pub fn Turn.seconds(self) -> Int {
  if @is_spread() { @gap() } else { @needed() }
}

pub fn Turn.seconds_to_detour(self) -> Int {
  if @is_spread() { @route.first_share(@gap()) } else { @route.first.seconds }
}

// A leg as it's flown. It begins with its span and goes at `rate` degrees a second, and the craft
// holds its goal for any time that's left.
pub data Sweep { from: Attitude, goal: Attitude, span: Span, rate: F64 }

pub fn Sweep.attitude(self, second: Int) -> Attitude {
  @from.toward(@goal, @rate * F64(second - @span.start))
}

// Where the craft is from one clip to the next, for a turn that has no missing seconds.
pub fn Turn.sweeps(self, world: World) -> (Sweep, Sweep) {
  require @missing == 0

  corner = @start + @seconds_to_detour()
  (
    @sweep(world, @from, @route.first, Span { start: @start, end: corner }),
    @sweep(world, @route.first.goal, @route.last, Span { start: corner, end: @clip.start }),
  )
}

// A spread leg fills its span. Even with no seconds to spare, that makes it a little slower.
fn Turn.sweep(self, world: World, from: Attitude, leg: Leg, span: Span) -> Sweep {
  rate = if @is_spread() and leg.angle > 0 {
    pace.to_degrees(leg.angle) / F64(span.seconds())
  } else {
    world.limit()
  }

  Sweep { from, goal: leg.goal, span, rate }
}

// The seconds that are flown. A turn that outlasts its clip is given up when that ends.
pub fn Turn.span(self) -> Span {
  Span { start: @start, end: min(@start + @seconds(), @clip.end) }
}

pub fn Turn.overrun(self) -> Span { Span { start: @clip.start, end: @clip.start + @missing } }

pub fn Route.new(world: World, from: Attitude, clip: Clip, arrival: Int) -> Route {
  // The legs join up, and lead to where the clip wants the craft when it arrives.
  claim result.first.is_timed_from(from, world.rate)
  claim result.last.is_timed_from(result.first.goal, world.rate)
  claim identical(result.last.goal, world.aim(clip, arrival))

  goal = world.aim(clip, arrival)
  corner = if clip.detour is some(detour) {
    corner_at(waypoint(world, detour), from, goal)
  } else {
    from
  }

  Route { first: Leg(world, from, corner), last: Leg(world, corner, goal) }
}

pub fn Route.seconds(self) -> Int { @first.seconds + @last.seconds }
pub fn Route.degrees(self) -> F64 { pace.to_degrees(@first.angle + @last.angle) }

// The first leg's part of a gap that the two share by their angles. That's the nearest whole
// second, or the other one beside it if a leg would have less than it needs at the limit.
fn Route.first_share(self, gap: Int) -> Int {
  spec angle = @first.angle + @last.angle
  spec fits = angle > 0 and gap >= @seconds()
  claim if fits { @first.seconds <= result <= gap - @last.seconds }
  claim every rate: Rate {
    if fits and @first.is_timed_at(rate) and @last.is_timed_at(rate) {
      (result - 1) * angle < gap * @first.angle < (result + 1) * angle
    }
  } by {
    if fits and @first.is_timed_at(rate) and @last.is_timed_at(rate) {
      share_is_nearly_enough(@first, @last, rate, gap)
      share_is_nearly_enough(@last, @first, rate, gap)
    }
  }

  whole = @first.angle + @last.angle
  nearest = (gap * @first.angle + whole / 2) / whole
  nearest.clamp(@first.seconds, gap - @last.seconds)
}

// A leg's exact share of a gap that fits is less than a second short of what it needs.
proof fn share_is_nearly_enough(leg: Leg, other: Leg, rate: Rate, gap: Int) {
  require leg.is_timed_at(rate), other.is_timed_at(rate)
  require leg.angle + other.angle > 0, gap >= leg.seconds + other.seconds
  claim (leg.seconds - 1) * (leg.angle + other.angle) < gap * leg.angle

  if leg.seconds > 0 {
    prove (leg.seconds - 1) * other.angle <= (leg.seconds - 1) * rate * other.seconds
  }
}

// A leg gets the fewest whole seconds in which the limit covers its whole rotation.
spec fn Leg.is_timed_from(self, from: Attitude, rate: Int) -> Bool {
  (degrees_between(from, @goal) * 1e6).round().to_int() == some(Int(@angle)) and @is_timed_at(rate)
}

spec fn Leg.is_timed_at(self, rate: Int) -> Bool {
  (@seconds - 1) * rate < @angle <= @seconds * rate
}

fn Leg.new(world: World, from: Attitude, goal: Attitude) -> Leg {
  angle = pace.from_degrees(from.degrees_to(goal))
  Leg { goal, angle, seconds: pace.seconds_for(angle, world.rate) }
}

pub fn waypoint(world: World, detour: Detour) -> Vector {
  world.sun.direction(F64(detour.sun_angle), F64(detour.bearing))
}

// A detour only says where the camera points, so the two legs share the roll that's needed.
fn corner_at(camera: Vector, from: Attitude, goal: Attitude) -> Attitude {
  (arriving, leaving) = (from.with_camera(camera), goal.with_camera(camera))
  arriving.toward(leaving, arriving.degrees_to(leaving) / 2.0)
}
