import ./clip { Detour }
import ./helpers { Sketch, gentle, gentle_sample, imaging, plain, plan_of, rolled, sketched }
import ./mission { Mission }
import ./reference { Axes }

fn outline(flight: Flight) -> List<Text> {
  flight.steps.map(step => match step.activity {
    :hold => "hold to {step.span.end}"
    :turn(_) => "turn to {step.span.end}"
    :point(_) => "point to {step.span.end}"
  })
}

test "the craft turns at once, and waits for the next clip" {
  flight = Flight(plan_of([rolled(1, 50, 100, 0), rolled(2, 500, 600, -120)]))
  expect outline(flight)
    == ["hold to 50", "point to 100", "turn to 220", "hold to 500", "point to 600", "hold to 7067"]
}

test "a turn that's short of time runs into its clip" {
  flight = Flight(plan_of([rolled(1, 0, 100, 0), rolled(2, 150, 600, -120)]))
  expect outline(flight) == ["point to 100", "turn to 220", "point to 600", "hold to 7067"]
}

test "after a clip that's missed altogether, the next turn starts from where the craft is" {
  flight =
    Flight(plan_of([rolled(1, 0, 100, 0), rolled(2, 110, 140, -120), rolled(3, 150, 600, 0)]))
  expect outline(flight)
    == ["point to 100", "turn to 140", "turn to 180", "point to 600", "hold to 7067"]
  expect flight.turns.map(turn => turn.missing) == [110, 30]
}

test "with no clips, the camera faces away from the Sun" {
  flight = Flight(plan_of([]))
  expect outline(flight) == ["hold to 7067"]
  expect flight.world.sun_angle(flight.attitude(7067)).is_near(180.0, 1e-9)
}

test "neither an instrument nor the whole craft ever turns faster than the limit" (
  mission: Mission,
  sketches: List<Sketch>,
) {
  set_time_limit(120s)
  flight = Flight(sketched(mission, sketches))
  limit = F64(mission.turn_rate.units) / 100.0 + 1e-6
  for second in 0..flight.seconds() {
    (now, next) = (flight.attitude(second), flight.attitude(second + 1))
    expect now.camera().degrees_to(next.camera()) <= limit
    expect now.antenna().degrees_to(next.antenna()) <= limit
    expect Axes(now).degrees_to(Axes(next)) <= limit
  }
}

test "a turn about no axis of the craft's takes the time of its whole rotation" {
  // The camera swings from the north down to the crater, and the craft has to roll as it goes.
  crater = Clip { ..imaging(2, :langrenus, 900, 1000), roll: 90 }
  flight = Flight(plan_of([rolled(1, 0, 100, 0), crater]))
  turn = flight.turns[0]
  (from, to) = (flight.attitude(100), flight.attitude(900))
  whole = Axes(from).degrees_to(Axes(to))
  expect whole > from.camera().degrees_to(to.camera()) + 5.0
  expect whole > from.antenna().degrees_to(to.antenna()) + 5.0
  expect F64(turn.needed()) == whole.ceil()
  for second in 100..99 + turn.needed() {
    step = Axes(flight.attitude(second)).degrees_to(Axes(flight.attitude(second + 1)))
    expect step.is_near(1.0, 1e-9)
  }
}

test "steps fill the timeline, and each clip starts on target" (
  mission: Mission,
  sketches: List<Sketch>,
) {
  set_time_limit(120s)
  flight = Flight(sketched(mission, sketches))
  var reached = 0
  for step in flight.steps {
    expect step.span.start == reached
    if step.activity is :point(clip) {
      expect reached == clip.start + (flight.turn_into(clip.id)?.missing else 0)
      expect step.span.end == clip.end
      expect flight.attitude(reached).degrees_to(flight.world.aim(clip, reached)) < 1e-9
    }

    // The timeline draws a turn over this span.
    if step.activity is :turn(turn) { expect turn.span() == step.span }
    reached = step.span.end
  }

  expect reached == flight.seconds()
}

test "each turn is labeled with the degrees that are flown in it, within the limit" (
  mission: Mission,
  sketches: List<Sketch>,
) {
  set_time_limit(120s)
  flight = Flight(sketched(mission, sketches))
  for turn in flight.turns {
    span = turn.span()
    shown = flight.show_degrees(turn).cut_text("°").0.to_float() else panic("it has degrees")
    axes = flight.track.attitudes[span.start..=span.end].map(attitude => Axes(attitude))
    flown = List.filled_by(span.seconds(), i => axes[i].degrees_to(axes[i + 1])).sum()
    expect (shown - flown).abs() <= 0.501
    expect shown <= F64(span.seconds()) * F64(mission.turn_rate.units) / 100.0 + 0.501
  }
}

fn degrees_flown(flight: Flight, from: Int, to: Int) -> F64 {
  Axes(flight.attitude(from)).degrees_to(Axes(flight.attitude(to)))
}

test "a gentle turn fills its gap, unless that's too short or there's no rotation" {
  for (clip, steps) in [
    (rolled(2, 500, 600, -120), "turn to 500, point to 600"),
    (rolled(2, 221, 600, -120), "turn to 221, point to 600"),
    (rolled(2, 220, 600, -120), "turn to 220, point to 600"),
    (rolled(2, 219, 600, -120), "turn to 220, point to 600"),
    (rolled(2, 110, 140, -120), "turn to 140"),
    (rolled(2, 500, 600, 0), "hold to 500, point to 600"),
    (rolled(2, 100, 600, 0), "point to 600"),
  ] {
    flight = Flight(plan_of([rolled(1, 0, 100, 0), gentle(clip)]))
    expect outline(flight).join(", ") == "point to 100, {steps}, hold to 7067"
  }
}

test "a gentle turn is half done in the middle of its gap" {
  expect degrees_flown(Flight(gentle_sample(3)), 3900, 5750).to_fixed(1) == "57.1"
  clips = [rolled(1, 1000, 1200, -90), gentle(rolled(2, 2200, 2400, -30))]
  expect degrees_flown(Flight(plan_of(clips, Mission {})), 1200, 1700).is_near(30.0, 1e-9)
}

// Flies a plan with its switches off, and holds each gentle turn to that flight.
fn expect_gentle(plan: Plan) {
  clips = plan.schedule.clips
  ordinary = Flight(plan_of(clips.map(clip => Clip { ..clip, is_gentle: false }), plan.mission))
  flight = Flight(plan)
  var is_spread = List.filled(flight.seconds() + 1, false)
  for place, was in ordinary.turns {
    (turn, start, end) = (flight.turns[place], clips[place].end, clips[place + 1].start)
    expect (turn.needed(), turn.gap(), turn.missing) == (was.needed(), was.gap(), was.missing)
    if not clips[place + 1].is_gentle or was.missing > 0 or was.needed() == 0 {
      expect turn.span() == was.span()
      continue
    }

    expect flight.step_at(start).span == Span { start, end }
    is_spread[start + 1..end].fill(true)
    (corner, old_corner) = (start + turn.seconds_to_detour(), start + was.route.first.seconds)
    first = expect_steady(flight, start, corner, ordinary, Span { start, end: old_corner })
    last = expect_steady(flight, corner, end, ordinary, Span { ..was.span(), start: old_corner })

    // The angles are timed in whole millionths of a degree.
    share = F64(end - start) * first / (first + last)
    expect (F64(corner - start) - share).abs() <= 1.0 + F64(end - start) * 1e-6 / (first + last)
  }

  for second, attitude in ordinary.track.attitudes {
    expect is_spread[second] or flight.attitude(second) == attitude
  }
}

// A gentle leg has the ends of the ordinary one, goes the same way round, and covers as much in
// each second. This returns its degrees.
fn expect_steady(flight: Flight, start: Int, end: Int, ordinary: Flight, leg: Span) -> F64 {
  expect flight.attitude(start) == ordinary.attitude(leg.start)
  expect flight.attitude(end) == ordinary.attitude(leg.end)
  steps =
    List.filled_by(leg.seconds(), i => degrees_flown(ordinary, leg.start + i, leg.start + i + 1))
  (degrees, limit) = (steps.sum(), ordinary.track.limit)
  for second in start..end {
    expect degrees_flown(flight, second, second + 1).is_near(degrees / F64(end - start), 2e-6)

    // It's between the two seconds in which the ordinary turn had got just as far.
    along = degrees * F64(second - start) / F64(end - start)
    before = (along / limit).floor().to_int_clamped()
    (here, past) = (Axes(flight.attitude(second)), along - F64(before) * limit)
    expect here.degrees_to(Axes(ordinary.attitude(leg.start + before))).is_near(past, 2e-6)
    expect here.degrees_to(Axes(ordinary.attitude(leg.start + before + 1)))
      .is_near(steps[before] - past, 2e-6)
  }

  degrees
}

test "a gentle turn takes the ordinary path steadily, and changes no other second" (
  mission: Mission,
  sketches: List<Sketch>,
) {
  set_time_limit(120s)
  expect_gentle(sketched(mission, sketches))
}

test "a turn's sweeps, which the downlink search goes by, are where the craft is flown" (
  mission: Mission,
  sketches: List<Sketch>,
) {
  set_time_limit(120s)
  flight = Flight(sketched(mission, sketches))
  for turn in flight.turns.filter(it => it.missing == 0) {
    (first, last) = turn.sweeps(flight.world)
    for second in turn.start..turn.clip.start {
      swept = (if first.span.has(second) { first } else { last }).attitude(second)
      expect Axes(swept).degrees_to(Axes(flight.attitude(second))) < 4e-6
    }
  }
}

test "each of the sample's turns can be gentle, with a detour or without" {
  set_time_limit(120s)
  expect_gentle(gentle_sample(each(1..=6), detour: each(none, Detour {
    sun_angle: 60,
    bearing: 90,
  })))
}

test "a gentle half turn goes the same way round" {
  expect_gentle(plan_of([rolled(1, 0, 100, 0), gentle(rolled(2, 777, 900, each(180, -180)))]))
}

test "gentle legs keep to the limit and arrive, with seconds to spare or none" {
  set_time_limit(120s)

  // The legs are 1° and 119°, or 119° and 1°, or one is empty. At 0.9°/s, 1° needs 2 s, though its
  // share is nearer to 1.
  detour = Detour { sun_angle: each(90, 91, 151, 150), bearing: each(0, 180) }
  (first, mission) = (rolled(1, 0, 100, 0), Mission { ..plain, turn_rate: 0.9 })
  clip = Clip { ..gentle(rolled(2, 1000, 1100, -120)), detour }
  needed = Flight(plan_of([first, clip], mission)).turns[0].needed()
  expect_gentle(plan_of([first, Clip { ..clip, start: 100 + needed + each(0, 1, 2) }], mission))
}
