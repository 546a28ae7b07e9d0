import ./attitude { Attitude }
import ./clip { Clip }
import ./plan { Plan }
import ./spans { Span }
import ./track { Track }
import ./turn { Turn }
import ./world { World }

// The craft holds still when it's early for a clip, and after the last one.
pub type Activity = hold | turn(Turn) | point(Clip)
pub data Step { span: Span, activity: Activity }

pub fn Step.title(self) -> Text {
  match @activity {
    :hold => "Hold"
    :turn(turn) => turn.title()
    :point(clip) => clip.title()
  }
}

// What the craft really does with a plan.
pub data Flight { world: World, track: Track, steps: List<Step> = [], turns: List<Turn> = [] }

pub fn Flight.new(plan: Plan) -> Flight {
  // The track has every second of the plan, and there's a turn between every two clips.
  claim result.track.seconds() == plan.seconds()
  claim result.turns.size == max(plan.schedule.clips.size - 1, 0)

  // The track's limit is the mission's, which is given in hundredths of a degree.
  claim (result.track.limit - F64(plan.mission.turn_rate.units) / 100.0).abs() <= 1e-12

  world = World(plan.mission)
  track = Track(first_attitude(world, plan), world.limit())
  var flight = Flight { world, track }
  for place, clip in plan.schedule.clips {
    invariant flight.turns.size == max(place - 1, 0) and flight.seconds() <= plan.seconds()

    if place > 0 { flight.turn_to(clip) }
    flight.hold_until(clip.start)
    flight.point(clip)
  }

  flight.hold_until(plan.seconds())
  flight
}

pub fn Flight.seconds(self) -> Size { @track.seconds() }
pub fn Flight.attitude(self, second: Int) -> Attitude { @track.attitudes[second] }
pub fn Flight.turn_into(self, id: Int) -> Turn? { @turns.first_where(turn => turn.clip.id == id) }

// The very end of the flight counts as part of its last step.
pub fn Flight.step_at(self, second: Int) -> Step {
  @steps.last_where(step => step.span.start <= second) else panic("the first step starts at 0")
}

// How many degrees the craft turns in the second that starts here.
pub fn Flight.rate_at(self, second: Int) -> F64 {
  @attitude(second).degrees_to(@attitude(min(second + 1, @seconds())))
}

pub fn Flight.fastest_rate(self, span: Span) -> F64 {
  var fastest = 0.0
  for second in span.start..span.end { fastest = max(fastest, @rate_at(second)) }
  fastest
}

// Flies a turn on a track that has reached the turn's start, for at most `seconds`.
pub fn fly_turn(edit track: Track, turn: Turn, seconds: Int) {
  (start, route) = (track.seconds(), turn.route)
  track.steer_until(start + min(route.first.seconds, seconds), route.first.goal)
  track.steer_until(start + min(turn.needed(), seconds), route.last.goal)
}

// The craft starts ready for its first clip. With no clips, it keeps its back to the Sun.
fn first_attitude(world: World, plan: Plan) -> Attitude {
  first = plan.schedule.clips.first() else return Attitude.facing(world.sun.east, -world.sun.up)
  world.aim(first, first.start)
}

// A turn that outlasts its clip is given up, and the next one starts from wherever it has got to.
fn Flight.turn_to(edit self, clip: Clip) {
  claim @seconds() <= max(old @seconds(), clip.end) and @turns.size == old @turns.size + 1
  claim identical(@track.limit, old @track.limit)

  turn = Turn(@world, @track.latest(), @seconds(), clip)
  fly_turn(edit @track, turn, clip.end - turn.start)
  @record(turn.start, :turn(turn))
  @turns.push(turn)
}

fn Flight.hold_until(edit self, second: Int) {
  claim @seconds() == max(old @seconds(), second) and identical(@track.limit, old @track.limit)

  (start, held) = (@seconds(), @track.latest())
  @track.steer_until(second, held)
  @record(start, :hold)
}

// The limit applies in a clip too, so the camera falls behind a crater that goes by too fast.
fn Flight.point(edit self, clip: Clip) {
  claim @seconds() == max(old @seconds(), clip.end) and identical(@track.limit, old @track.limit)

  start = @seconds()
  while @seconds() < clip.end { @track.steer(@world.aim(clip, @seconds() + 1)) }
  @record(start, :point(clip))
}

fn Flight.record(edit self, start: Size, take activity: Activity) {
  span = Span { start, end: @seconds() }
  if span.seconds() > 0 { @steps.push(Step { span, activity }) }
}
