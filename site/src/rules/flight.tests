import ./helpers { Sketch, imaging, plan_of, rolled, sketched }
import ./mission { Mission }
import ./reference { Axes }

fn outline(flight: Flight) -> List<Text> {
  flight.steps.map(step => match step.activity {
    :hold => "hold to {step.span.end}"
    :turn(_) => "turn to {step.span.end}"
    :point(_) => "point to {step.span.end}"
  })
}

test "the craft turns at once, and waits for the next clip" {
  flight = Flight(plan_of([rolled(1, 50, 100, 0), rolled(2, 500, 600, -120)]))
  expect outline(flight)
    == ["hold to 50", "point to 100", "turn to 220", "hold to 500", "point to 600", "hold to 7067"]
}

test "a turn that's short of time runs into its clip" {
  flight = Flight(plan_of([rolled(1, 0, 100, 0), rolled(2, 150, 600, -120)]))
  expect outline(flight) == ["point to 100", "turn to 220", "point to 600", "hold to 7067"]
}

test "after a clip that's missed altogether, the next turn starts from where the craft is" {
  flight =
    Flight(plan_of([rolled(1, 0, 100, 0), rolled(2, 110, 140, -120), rolled(3, 150, 600, 0)]))
  expect outline(flight)
    == ["point to 100", "turn to 140", "turn to 180", "point to 600", "hold to 7067"]
  expect flight.turns.map(turn => turn.missing) == [110, 30]
}

test "with no clips, the camera faces away from the Sun" {
  flight = Flight(plan_of([]))
  expect outline(flight) == ["hold to 7067"]
  expect flight.world.sun_angle(flight.attitude(7067)).is_near(180.0, 1e-9)
}

test "neither an instrument nor the whole craft ever turns faster than the limit" (
  mission: Mission,
  sketches: List<Sketch>,
) {
  set_time_limit(120s)
  flight = Flight(sketched(mission, sketches))
  limit = F64(mission.turn_rate.units) / 100.0 + 1e-6
  for second in 0..flight.seconds() {
    (now, next) = (flight.attitude(second), flight.attitude(second + 1))
    expect now.camera().degrees_to(next.camera()) <= limit
    expect now.antenna().degrees_to(next.antenna()) <= limit
    expect Axes(now).degrees_to(Axes(next)) <= limit
  }
}

test "a turn about no axis of the craft's takes the time of its whole rotation" {
  // The camera swings from the north down to the crater, and the craft has to roll as it goes.
  crater = Clip { ..imaging(2, :langrenus, 900, 1000), roll: 90 }
  flight = Flight(plan_of([rolled(1, 0, 100, 0), crater]))
  turn = flight.turns[0]
  (from, to) = (flight.attitude(100), flight.attitude(900))
  whole = Axes(from).degrees_to(Axes(to))
  expect whole > from.camera().degrees_to(to.camera()) + 5.0
  expect whole > from.antenna().degrees_to(to.antenna()) + 5.0
  expect F64(turn.needed()) == whole.ceil()
  for second in 100..99 + turn.needed() {
    step = Axes(flight.attitude(second)).degrees_to(Axes(flight.attitude(second + 1)))
    expect step.is_near(1.0, 1e-9)
  }
}

test "steps fill the timeline, and each clip starts on target" (
  mission: Mission,
  sketches: List<Sketch>,
) {
  set_time_limit(120s)
  flight = Flight(sketched(mission, sketches))
  var reached = 0
  for step in flight.steps {
    expect step.span.start == reached
    if step.activity is :point(clip) {
      expect reached == clip.start + (flight.turn_into(clip.id)?.missing else 0)
      expect step.span.end == clip.end
      expect flight.attitude(reached).degrees_to(flight.world.aim(clip, reached)) < 1e-9
    }

    // The timeline draws a turn over this span.
    if step.activity is :turn(turn) { expect turn.span() == step.span }
    reached = step.span.end
  }

  expect reached == flight.seconds()
}

test "each turn is labeled with the degrees that are flown in it, within the limit" (
  mission: Mission,
  sketches: List<Sketch>,
) {
  set_time_limit(120s)
  flight = Flight(sketched(mission, sketches))
  for turn in flight.turns {
    span = turn.span()
    shown = flight.show_degrees(turn).cut_text("°").0.to_float() else panic("it has degrees")
    axes = flight.track.attitudes[span.start..=span.end].map(attitude => Axes(attitude))
    flown = List.filled_by(span.seconds(), i => axes[i].degrees_to(axes[i + 1])).sum()
    expect (shown - flown).abs() <= 0.501
    expect shown <= F64(span.seconds()) * F64(mission.turn_rate.units) / 100.0 + 0.501
  }
}
