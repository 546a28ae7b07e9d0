import ./attitude { Attitude }
import ./clip { Clip }
import ./plan { Plan }
import ./spans { Span }
import ./track { Track }
import ./turn { Turn }
import ./world { World }

// The craft holds still when it's early for a clip, and after the last one.
pub type Activity = hold | turn(Turn) | point(Clip)
pub data Step { span: Span, activity: Activity }

pub fn Step.title(self) -> Text {
  match @activity {
    :hold => "Hold"
    :turn(turn) => turn.title()
    :point(clip) => clip.title()
  }
}

// What the craft really does with a plan.
pub type Flight {
  pub readonly world: World,
  pub readonly track: Track,
  pub readonly steps: List<Step> = [],
  pub readonly turns: List<Turn> = [],
}
  // The steps follow one another from 0 to the end, so each second is in just one of them.
  claim start_of(@steps, @steps.size) == @track.seconds()
  claim every place, step in @steps {
    start_of(@steps, place) == step.span.start < step.span.end <= @track.seconds()
  }
  claim every later in 0..@steps.size {
    every earlier in 0..later { @steps[earlier].span.end <= @steps[later].span.start }
  }
  // A turn that takes any time is one step, so the steps have all of the missing seconds.
  claim every turn in @turns {
    turn.start <= turn.clip.start
      and (turn.needed() == 0 or any step in @steps { is_step_of(step, turn) })
  }
  claim every step in @steps {
    if step.activity is :turn(_) {
      any turn in @turns { is_step_of(step, turn) }
    }
  }
  claim @steps.sum(missing_in) == @turns.sum(turn => turn.missing)

// When the step in this place has to start.
pub spec fn start_of(steps: [Step], place: Int) -> Int {
  if 0 < place <= steps.size { steps[place - 1].span.end } else { 0 }
}

pub spec fn is_step_of(step: Step, turn: Turn) -> Bool {
  identical(step.activity, Activity.turn(turn))
    and step.span.start == turn.start
    and step.span.end == min(turn.start + turn.seconds(), turn.clip.end)
}

pub spec fn missing_in(step: Step) -> Int {
  if step.activity is :turn(turn) { turn.missing } else { 0 }
}

// Whether a step points for the clip in this place, from the end of its missing seconds.
pub spec fn is_pointing_for(step: Step, clips: [Clip], turns: [Turn], place: Int) -> Bool {
  0 <= place < clips.size
    and step.activity is :point(clip)
    and clip == clips[place]
    and step.span.start == clip.start + missing_before(turns, place)
    and step.span.end == clip.end
}

pub spec fn missing_before(turns: [Turn], place: Int) -> Int {
  if 0 < place <= turns.size { turns[place - 1].missing } else { 0 }
}

pub fn Flight.new(plan: Plan) -> Flight {
  spec clips = plan.schedule.clips

  // The track has every second of the plan, and there's a turn between every two clips.
  claim result.track.seconds() == plan.seconds()
  claim result.turns.size == max(plan.schedule.clips.size - 1, 0)

  // Each turn begins as one clip ends, from where the craft then is, and leads to the next clip.
  claim every place, turn in result.turns {
    turn.start == clips[place].end and turn.clip == clips[place + 1]
  }

  claim every turn in result.turns { result.has_planned(turn) }

  // The craft points for all of each clip but its missing seconds, and at no other time.
  claim every place, clip in clips {
    clip.start + missing_before(result.turns, place) >= clip.end
      or any step in result.steps { is_pointing_for(step, clips, result.turns, place) }
  }

  claim every step in result.steps {
    if step.activity is :point(_) {
      any place in 0..clips.size { is_pointing_for(step, clips, result.turns, place) }
    }
  }

  claim identical(result.world, World(plan.mission)) and result.world.mission == plan.mission

  // The track's limit is the mission's, which is given in hundredths of a degree.
  claim (result.track.limit - F64(plan.mission.turn_rate.units) / 100.0).abs() <= 1e-12

  world = World(plan.mission)
  track = Track(first_attitude(world, plan), world.limit())
  var flight = Flight { world, track }
  for place, clip in plan.schedule.clips {
    invariant flight.turns.size == max(place - 1, 0)
    invariant flight.seconds() == if place == 0 { 0 } else { clips[place - 1].end }
    invariant identical(flight.world, world) and identical(flight.track.limit, world.limit())
    invariant every at, turn in flight.turns {
      turn.start == clips[at].end and turn.clip == clips[at + 1]
    }

    invariant every turn in flight.turns { flight.has_planned(turn) }
    invariant every at in 0..place {
      clips[at].start + missing_before(flight.turns, at) >= clips[at].end
        or any step in flight.steps { is_pointing_for(step, clips, flight.turns, at) }
    }

    invariant every step in flight.steps {
      if step.activity is :point(_) {
        any at in 0..place { is_pointing_for(step, clips, flight.turns, at) }
      }
    }

    if place > 0 { flight.turn_to(clip) }
    flight.hold_until(clip.start)
    flight.point(clip)
  }

  flight.hold_until(plan.seconds())
  flight
}

// A turn is timed from the attitude that the craft really has when it starts.
pub spec fn Flight.has_planned(self, turn: Turn) -> Bool {
  turn.start < @track.attitudes.size
    and identical(turn.from, @track.attitudes[turn.start])
    and turn.is_timed_in(@world)
}

pub fn Flight.seconds(self) -> Size { @track.seconds() }
pub fn Flight.attitude(self, second: Int) -> Attitude { @track.attitudes[second] }
pub fn Flight.turn_into(self, id: Int) -> Turn? { @turns.first_where(turn => turn.clip.id == id) }

// The very end of the flight counts as part of its last step.
pub fn Flight.step_at(self, second: Int) -> Step {
  @steps.last_where(step => step.span.start <= second) else panic("the first step starts at 0")
}

// How many degrees the craft turns in the second that starts here.
pub fn Flight.rate_at(self, second: Int) -> F64 {
  @attitude(second).degrees_to(@attitude(min(second + 1, @seconds())))
}

// The degrees that are flown in a turn. If it's given up, they're followed by all that it needed.
pub fn Flight.show_degrees(self, turn: Turn) -> Text {
  (span, whole) = (turn.span(), "{turn.route.degrees().to_fixed(0)}°")
  if span.seconds() == turn.seconds() { return whole }
  flown = List.filled_by(span.seconds(), i => @rate_at(span.start + i)).sum()
  "{flown.to_fixed(0)}° of {whole}"
}

pub fn Flight.fastest_rate(self, span: Span) -> F64 {
  var fastest = 0.0
  for second in span.start..span.end { fastest = max(fastest, @rate_at(second)) }
  fastest
}

// Flies a turn on a track that has reached the turn's start, for at most `seconds`.
pub fn fly_flat_out(edit track: Track, turn: Turn, seconds: Int) {
  (start, route) = (track.seconds(), turn.route)
  track.steer_until(start + min(route.first.seconds, seconds), route.first.goal)
  track.steer_until(start + min(turn.needed(), seconds), route.last.goal)
}

fn fly_gently(edit track: Track, turn: Turn) {
  track.glide_until(turn.start + turn.seconds_to_detour(), turn.route.first.goal)
  track.glide_until(turn.clip.start, turn.route.last.goal)
}

// The craft starts ready for its first clip. With no clips, it keeps its back to the Sun.
fn first_attitude(world: World, plan: Plan) -> Attitude {
  first = plan.schedule.clips.first() else return Attitude.facing(world.sun.east, -world.sun.up)
  world.aim(first, first.start)
}

// A turn that outlasts its clip is given up, and the next one starts from wherever it has got to.
fn Flight.turn_to(edit self, clip: Clip) {
  proved require @seconds() <= clip.start
  claim @seconds() <= max(old @seconds(), clip.end) and @turns.size == old @turns.size + 1
  claim identical(@track.limit, old @track.limit)

  turn = Turn(@world, @track.latest(), @seconds(), clip)
  if turn.is_spread() {
    fly_gently(edit @track, turn)
  } else {
    fly_flat_out(edit @track, turn, clip.end - turn.start)
  }

  record(edit @steps, turn.start, @track.seconds(), :turn(turn))
  @turns.push(turn)
}

fn Flight.hold_until(edit self, second: Int) {
  claim @seconds() == max(old @seconds(), second) and identical(@track.limit, old @track.limit)

  (start, held) = (@seconds(), @track.latest())
  @track.steer_until(second, held)
  record(edit @steps, start, @track.seconds(), :hold)
}

// The limit applies in a clip too, so the camera falls behind a crater that goes by too fast.
fn Flight.point(edit self, clip: Clip) {
  claim @seconds() == max(old @seconds(), clip.end) and identical(@track.limit, old @track.limit)

  start = @seconds()
  while @track.seconds() < clip.end { @track.steer(@world.aim(clip, @track.seconds() + 1)) }
  record(edit @steps, start, @track.seconds(), :point(clip))
}

fn record(edit steps: List<Step>, start: Size, end: Size, take activity: Activity) {
  if start < end { steps.push(Step { span: Span { start, end }, activity }) }
}
