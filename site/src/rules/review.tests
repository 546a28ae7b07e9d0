import ./helpers {
  Sketch, downlink, imaging, plain, plan_of, plato, review_of, rolled, sketched, tycho,
}
import ./mission { Mission }
import ./moon { Crater }
import ./reference { is_crater_in_view }

fn Review.lines(self) -> List<Text> {
  @findings.map(finding => "{finding.start}: {finding.summary()}")
}

test "a turn can be both sunstruck and short of time" {
  clips = [rolled(1, 0, 100, 0), rolled(2, 300, 600, 170)]
  review = review_of(plan_of(clips, Mission { ..plain, turn_rate: 0.7 }))
  expect review.lines() == ["185: Sun in the camera for 87 s", "300: Gap too short by 43 s"]
}

test "the missing seconds aren't cut off at the end of a short clip" {
  review = review_of(plan_of([rolled(1, 0, 100, 0), rolled(2, 110, 140, -120)]))
  expect review.seconds_of(:short_gap) == 110
}

test "each short gap is found once, and one that's just long enough isn't" {
  // The turns need 120 s each. They have 119 s, 120 s and no time at all.
  review = review_of(plan_of([
    rolled(1, 0, 100, 0),
    rolled(2, 219, 400, -120),
    rolled(3, 520, 600, 0),
    rolled(4, 600, 900, -120),
  ]))
  expect review.lines() == ["219: Gap too short by 1 s", "600: Gap too short by 120 s"]
  expect review.seconds_of(:short_gap) == 121
}

test "a downlink is told how much of it the Moon hides" {
  expect review_of(plan_of([downlink(1, 2000, 3000)])).lines()
    == ["2139: Earth behind the Moon for 861 s"]
}

test "a crater counts as imaged only until it sets" {
  // Ptolemaeus is 9.2° behind the start, and sets 18.91° after it's passed, which is at 190.6 s.
  review =
    review_of(plan_of([imaging(1, :ptolemaeus, 0, 300)], Mission { ..plain, sun_longitude: 0 }))
  expect spans.total(review.imaging) == 190
  expect review.lines() == ["190: Below the horizon for 110 s", "7066: Left aboard: 1,900 Mbit"]
}

test "a second is lost if its crater is below the horizon for any of it" (
  mission: Mission,
  crater: Crater,
) {
  set_time_limit(120s)
  review = review_of(plan_of([imaging(1, crater, 0, 6000)], Mission { ..mission, orbits: 1 }))
  lost = List.filled_by(6000, second => {
    [0.0, 0.5, 1.0].any(share => not is_crater_in_view(mission, crater, F64(second) + share))
  })

  expect review.seconds_of(:below_horizon) == lost.count(it => it)
}

test "a second is too low if the craft is up, but not above the least elevation for all of it" (
  mission: Mission,
  crater: Crater,
) {
  set_time_limit(120s)
  review = review_of(plan_of([imaging(1, crater, 0, 6000)], Mission { ..mission, orbits: 1 }))
  is_low = List.filled_by(6000, second => {
    times = [0.0, 0.5, 1.0].map(share => F64(second) + share)
    times.all(time => is_crater_in_view(mission, crater, time))
      and not times.all(time => is_crater_in_view(mission, crater, time, mission.least_elevation))
  })

  expect review.seconds_of(:too_low) == is_low.count(it => it)
}

test "a pass that sinks is too low before it's below the horizon, and brings no warning" {
  mission = Mission { ..plain, sun_longitude: 0, least_elevation: 10 }
  review = review_of(plan_of([imaging(1, :ptolemaeus, 0, 300)], mission))

  // The craft is 10° up when it's 11.38° round from the crater, which is at 39.9 s.
  expect spans.total(review.imaging) == 39 and not review.has_serious_fault()
  expect review.lines() == [
    "39: Too low in the sky for 151 s",
    "190: Below the horizon for 110 s",
    "7066: Left aboard: 390 Mbit",
  ]
}

test "a crater on the night side isn't imaged" {
  review = review_of(plan_of([imaging(1, :ptolemaeus, 0, 100)]))
  expect spans.total(review.imaging) == 0 and review.lines() == ["0: Crater in darkness for 100 s"]
}

test "a low pass outruns a slow craft" {
  // Straight below, the ground goes by at 0.94° a second.
  pass = [imaging(1, :peary, 1500, 2000)]
  expect review_of(plan_of(pass)).seconds_of(:lagging) == 0
  slow = review_of(plan_of(pass, Mission { ..plain, turn_rate: 0.5 }))
  expect slow.seconds_of(:lagging) > 100
  expect spans.total(slow.imaging) == 500 - slow.seconds_of(:lagging)
}

test "a clip that's too fast to track is a serious fault, even below the horizon" {
  // The craft ends up 129° from the attitude that this clip asks for.
  mission = Mission { ..plain, altitude: 50, turn_rate: 0.05, keep_out: 5 }
  review = review_of(plan_of([imaging(1, :copernicus, 0, 700)], mission))
  expect review.seconds_of(:lagging) > 0 and review.has_serious_fault()
  expect review.seconds_of(:below_horizon) == 700
}

test "a camera that falls behind in a clip's last second is caught" {
  // Peary is straight below, going by at 0.94° a second.
  review =
    review_of(plan_of([imaging(1, :peary, 1742, 1743)], Mission { ..plain, turn_rate: 0.05 }))
  expect review.lines() == ["1742: Too fast to track for 1 s"] and spans.total(review.imaging) == 0
}

test "the findings leave out no sunlit or missing second" (
  mission: Mission,
  sketches: List<Sketch>,
) {
  set_time_limit(120s)
  flight = Flight(sketched(mission, sketches))
  review = Review(flight)
  expect review.seconds_of(:glare) == spans.total(review.glare)
  expect review.seconds_of(:short_gap) == flight.turns.sum(turn => turn.missing)
}

test "in contact, the antenna is on Earth and clear of the Moon's limb" (
  mission: Mission,
  sketches: List<Sketch>,
) {
  set_time_limit(120s)
  flight = Flight(sketched(mission, sketches))
  limb = (1737.4 / (1737.4 + F64(mission.altitude))).asin().to_degrees()
  for span in Review(flight).contacts {
    for second in span.start..=span.end {
      antenna = flight.attitude(second).antenna()
      expect antenna.degrees_to(mission.earth().up) < 1e-9
      expect antenna.degrees_to(-flight.world.orbit.position(second)) > limb
    }
  }
}

test "each clip that loses pictures is reported from its first such second, with no warning" {
  clips = [plato, tycho]
  one = review_of(plan_of(clips, Mission { recorder: 15_000 }))
  expect one.lines() == ["7700: Pictures lost: 9,000 Mbit", "18992: Left aboard: 15,000 Mbit"]
  both = review_of(plan_of(clips, Mission { recorder: 10_000 }))
  expect both.lines()[..2]
    == ["1600: Pictures lost: 4,000 Mbit", "7600: Pictures lost: 10,000 Mbit"]
  expect not one.has_serious_fault() and not both.has_serious_fault()
}

test "what's left aboard isn't blamed on the clip or the turn that ends the flight" {
  // The last turn takes 120 s, so the second of these clips is missed altogether.
  last = rolled(3, each(6900, 7010), 7067, -120)
  before = rolled(2, 6000, last.start - 10, 0)
  clips = [imaging(1, :peary, 1500, 2000), before, last]
  flight = Flight(plan_of(clips, Mission { ..plain, downlink_rate: 1 }))
  review = Review(flight)
  left = review.findings.last() else panic("pictures are left aboard")
  expect left.fault is :left_aboard and left.step is none and not left.concerns(last)
  expect not review.findings_in(flight.step_at(left.start).span).any(it => it.fault is :left_aboard)
}
