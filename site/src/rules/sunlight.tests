import ./helpers { Sketch, plain, plan_of, rolled, sketched }
import ./mission { Mission }
import ./reference { closest_on_path }

test "a turn between two safe clips is caught as it sweeps past the Sun" {
  // At 0.7° a second, the camera is within 30° of the Sun from 85.7 s to 171.4 s into the turn.
  clips = [rolled(1, 0, 100, 0), rolled(2, 500, 600, 170)]
  flight = Flight(plan_of(clips, Mission { ..plain, turn_rate: 0.7 }))
  expect glare(flight) == [Span { start: 185, end: 272 }]
  expect closest_angle(flight, Span { start: 0, end: 110 }).is_near(83.0, 1e-9)
}

test "a brief graze in a fast turn is caught" {
  // The camera passes 4° from the Sun at 3° a second, so it's in a 5° cone for about 2 s.
  mission = Mission { ..plain, turn_rate: 3, keep_out: 5, sun_longitude: 86 }
  flight = Flight(plan_of([rolled(1, 0, 100, 0), rolled(2, 500, 600, 170)], mission))
  expect spans.covers(glare(flight), 129) and spans.covers(glare(flight), 130)
}

test "the holds before the first clip and after the last are checked" {
  expect glare(Flight(plan_of([rolled(1, 500, 600, 80)]))) == [Span { start: 0, end: 7067 }]
}

test "the Moon's shadow shields the camera only if the mission trusts it" {
  // The shadow lasts from 199.0° to 341.0° of this equatorial lap.
  mission = Mission { ..plain, inclination: 0 }
  clips = [rolled(1, 0, 100, 90)]
  expect spans.total(glare(Flight(plan_of(clips, mission)))) == 7067
  expect glare(Flight(plan_of(clips, Mission { ..mission, trusts_shadow: true })))
    == [Span { start: 0, end: 3907 }, Span { start: 6694, end: 7067 }]
}

test "a camera that's exactly on the edge of the keep-out is safe, however its angle rounds" {
  keep_out = each(5..=90)
  mission = Mission { ..plain, keep_out }
  expect glare(Flight(plan_of([rolled(1, 0, 9, 90 - keep_out)], mission))).is_empty()
}

test "a graze that begins and ends between two whole seconds is caught" {
  // The camera passes 4.89° from the Sun at 133.3 s. At 133 s and at 134 s, it's over 5° away.
  mission = Mission { ..plain, turn_rate: 3, keep_out: 5, sun_latitude: -12, sun_longitude: 85 }
  flight = Flight(plan_of([rolled(1, 0, 100, 2), rolled(2, 500, 600, 170)], mission))
  expect not is_blinded(flight, 133) and not is_blinded(flight, 134)
  expect glare(flight) == [Span { start: 133, end: 134 }]
  expect show_angle(closest_angle(flight, flight.turns[0].span())) == "4.8"
}

test "a shadow that ends partway through a second doesn't shield the rest of it" {
  // The shadow ends at 6694.7 s, when the camera is 29.1° from the Sun and leaving at 3° a second.
  mission = Mission { ..plain, inclination: 0, turn_rate: 3, trusts_shadow: true }
  clips = [rolled(1, 0, 4000, 0), rolled(2, 4100, 6685, 90), rolled(3, 6800, 6900, 0)]
  expect glare(Flight(plan_of(clips, mission))) == [Span { start: 6694, end: 6695 }]
}

test "a step's closest angle is the least at any instant" (
  mission: Mission,
  sketches: List<Sketch>,
) {
  set_time_limit(120s)
  flight = Flight(sketched(mission, sketches))
  for step in flight.steps {
    path = flight.track.attitudes[step.span.start..=step.span.end]
    expect (closest_angle(flight, step.span) - closest_on_path(path, mission)).abs() < 1e-7
  }
}

test "a turn is flagged just when it cuts the keep-out, however its seconds fall" {
  set_time_limit(120s)

  // A downlink's camera goes round a great circle as it rolls, and these Suns are about 5° off it.
  (sun_latitude, sun_longitude) = (each(-20, -12, -5, 0, 7, 16, 34), each(84, 85))
  mission = Mission { ..plain, turn_rate: 3, keep_out: 5, sun_latitude, sun_longitude }
  off_circle = F64(sun_latitude).to_radians().cos() * F64(sun_longitude).to_radians().cos()
  flight = Flight(plan_of([rolled(1, 0, 100, each(0..3)), rolled(2, 500, 600, 170)], mission))
  expect glare(flight).is_empty() == (off_circle.asin().to_degrees() > 5.0 - 1e-9)
}
