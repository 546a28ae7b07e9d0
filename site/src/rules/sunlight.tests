import ./helpers { plain, plan_of, rolled }
import ./mission { Mission }

test "a turn between two safe clips is caught as it sweeps past the Sun" {
  // At 0.7° a second, the camera is within 30° of the Sun from 85.7 s to 171.4 s into the turn.
  clips = [rolled(1, 0, 100, 0), rolled(2, 500, 600, 170)]
  flight = Flight(plan_of(clips, Mission { ..plain, turn_rate: 0.7 }))
  expect glare(flight) == [Span { start: 185, end: 272 }]
  expect closest_angle(flight, Span { start: 0, end: 110 }).is_near(83.0, 1e-9)
}

test "a brief graze in a fast turn is caught" {
  // The camera passes 4° from the Sun at 3° a second, so it's in a 5° cone for about 2 s.
  mission = Mission { ..plain, turn_rate: 3, keep_out: 5, sun_longitude: 86 }
  flight = Flight(plan_of([rolled(1, 0, 100, 0), rolled(2, 500, 600, 170)], mission))
  expect spans.covers(glare(flight), 129) and spans.covers(glare(flight), 130)
}

test "the holds before the first clip and after the last are checked" {
  expect glare(Flight(plan_of([rolled(1, 500, 600, 80)]))) == [Span { start: 0, end: 7067 }]
}

test "the Moon's shadow shields the camera only if the mission trusts it" {
  // The shadow lasts from 199.0° to 341.0° of this equatorial lap.
  mission = Mission { ..plain, inclination: 0 }
  clips = [rolled(1, 0, 100, 90)]
  expect spans.total(glare(Flight(plan_of(clips, mission)))) == 7067
  expect glare(Flight(plan_of(clips, Mission { ..mission, trusts_shadow: true })))
    == [Span { start: 0, end: 3907 }, Span { start: 6694, end: 7067 }]
}

test "a camera that's exactly on the edge of the keep-out is safe, however its angle rounds" {
  keep_out = each(5..=90)
  mission = Mission { ..plain, keep_out }
  expect glare(Flight(plan_of([rolled(1, 0, 9, 90 - keep_out)], mission))).is_empty()
}
