import ./clip { Detour }
import ./helpers {
  expect_contact_and_imaging_kept, gentle, imaging, plain, plan_of, plato, review_of, rolled,
  sample_with, tycho,
}
import ./mission { Bearing, Mission }
import ./sample
import ./spans { Span }

// Adds the suggested downlink, and holds it to each promise, second by second.
fn mend(plan: Plan, shortfall: Shortfall) -> (Clip, Review)? {
  clip = try suggest(plan, shortfall)
  mended = plan.with_clip(clip) else panic("the downlink overlaps a clip")
  expect clip.target is :earth and mended.seconds() == plan.seconds()
  expect mended.schedule.clips.filter(it => it != clip) == plan.schedule.clips
  (before, after) = (review_of(plan), review_of(mended))
  expect_contact_and_imaging_kept(before, after)
  for second in 0..plan.seconds() {
    expect spans.covers(after.glare, second) <= spans.covers(before.glare, second)
  }

  expect after.seconds_of(:short_gap) <= before.seconds_of(:short_gap)
  expect after.has_serious_fault() <= before.has_serious_fault()
  expect after.recorder.mbit_of(shortfall) < before.recorder.mbit_of(shortfall)

  // Mending one amount never adds to another.
  expect after.recorder.total().aboard <= before.recorder.total().aboard
  for batch in after.recorder.batches {
    expect batch.tally.lost <= before.recorder.mbit_of(:lost(batch.clip.id))
  }

  (clip, after)
}

test "a third orbit has room to get all of the sample home" {
  plan = sample_with(Mission { orbits: 3 })
  (clip, after) = mend(plan, :left_aboard) else panic("there's room")
  expect clip.start > 18_300 and clip.span().seconds() == 30 + 13_000 / 20
  expect after.recorder.total().sent == 49_000
  expect spans.total(after.glare) == 339 and after.seconds_of(:short_gap) == 244
}

test "a downlink between two craters makes just enough room for the second" {
  plan = plan_of([plato, tycho], Mission { recorder: 15_000 })
  (clip, after) = mend(plan, :lost(2)) else panic("there's room")
  expect 2000 < clip.start and clip.end < 7600 and clip.span().seconds() == 30 + 9000 / 20
  expect after.recorder.total().lost == 0 and not after.has_serious_fault()
}

test "no downlink helps a clip that overflows an empty recorder" {
  expect suggest(plan_of([plato], Mission { recorder: 10_000 }), :lost(1)) is none
}

test "with too little room, a downlink takes all that there is" {
  (clip, after) = mend(sample.plan(), :left_aboard) else panic("there's some room")
  expect clip.end == 18_993 and 0 < after.recorder.total().aboard < 13_000
}

test "a slow downlink runs on behind the Moon, if one pass isn't enough" {
  plan = plan_of([plato], Mission { downlink_rate: 2 })
  (_, after) = mend(plan, :left_aboard) else panic("there's room")
  expect after.recorder.total().aboard == 0 and after.contacts.size > 1
}

test "a gap that's shorter than the lock-on helps, if it joins two downlinks" {
  // The turn from Plato lasts until 2744 s, so there's no other room.
  clips = [plato, rolled(2, 2744, 3200, -90), rolled(3, 3210, 3400, -90)]
  full = imaging(4, :langrenus, 3400, 18_993)
  plan = plan_of(clips + [full], Mission {})
  (clip, after) = mend(plan, :left_aboard) else panic("the two can be joined")
  expect clip == rolled(5, 3200, 3210, -90)
    and after.recorder.total().sent == (3400 - 2744 - 30) * 20
}

test "a downlink gets a detour of its own, if the straight way to its best roll meets the Sun" {
  mission = Mission { downlink_rate: 1, orbits: 1, keep_out: 85, earth_longitude: -35 }
  (clip, _) =
    mend(plan_of([Clip { ..plato, roll: 45 }], mission), :left_aboard) else panic("there's room")
  expect clip.detour is not none
}

test "a downlink that's added before a gentle turn leaves it gentle, and has an ordinary one" {
  plan = plan_of([plato, gentle(tycho)], Mission { recorder: 15_000 })
  (clip, after) = mend(plan, :lost(2)) else panic("there's room")
  flight = Flight(plan.with_clip(clip) else panic("it fits"))
  expect not clip.is_gentle and flight.turns[1].span() == Span { start: clip.end, end: 7600 }
  expect after.recorder.total().lost == 0 and not after.has_serious_fault()
}

test "the search allows for a gentle turn that leaves the Sun a second later than a fast one" {
  // Keeping the roll of 30° would save most. At the limit, the turn from there would be out of the
  // Sun with 2 s to go, as the turn is now. But a gentle one has only 1.1 s to go.
  mission = Mission { ..plain, altitude: 1000, turn_rate: 0.9, downlink_rate: 1, camera_rate: 100 }
  clips = [
    imaging(1, :theophilus, 0, 300),
    rolled(2, 300, 1100, 30),
    gentle(rolled(3, 1370, 12_852, 121)),
  ]
  expect mend(plan_of(clips, mission), :left_aboard) is not none
}

// With this keep-out the Sun is in the camera as Clavius starts, so a slower turn has more of it.
fn sunstruck_clavius(is_gentle: Bool) -> Plan {
  clips = sample.plan().schedule.clips
  plan_of(clips[..3] + [Clip { ..clips[5], is_gentle }], Mission { keep_out: 55 })
}

test "a downlink is cut at its start, if an earlier end would bring a gentle turn more Sun" {
  (clip, after) = mend(sunstruck_clavius(true), :left_aboard) else panic("there's room")
  expect clip.span().seconds() == 530 and spans.includes(after.contacts, [clip.span()])
  expect after.recorder.total().sent == 24_000 and after.recorder.total().taken == 37_000
  expect after.seconds_of(:short_gap) == 244
}

test "before an ordinary turn, the same downlink comes as early as it can" {
  (clip, _) = mend(sunstruck_clavius(false), :left_aboard) else panic("there's room")
  expect clip.span() == Span { start: 9000, end: 9530 }
}

test "a downlink that runs into the next one is shorter by the lock-on that they share" {
  // The turn from Plato lasts until 2744 s, and the planned downlink sends 1,400 Mbit.
  clips = [plato, rolled(2, 7000, 7100, -90), imaging(3, :langrenus, 7100, 18_993)]
  (clip, after) = mend(plan_of(clips, Mission {}), :left_aboard) else panic("there's room")
  expect clip == rolled(4, 7000 - 12_600 / 20, 7000, -90) and after.recorder.total().aboard == 0
}

// A change to one of the sample's clips.
data Visit { roll: Bearing, detour: Detour?, is_gentle: Bool, is_kept: Bool }
type Visits = List<Visit> where it.size <= 6

// Generated clips seldom see their craters, so these plans keep the sample's orbit and times.
fn varied(settings: Mission, visits: Visits) -> Plan {
  var clips = List<Clip>()
  for place, clip in sample.plan().schedule.clips {
    visit = visits.get(place) else {
      clips.push(clip)
      continue
    }

    if visit.is_kept {
      clips.push(Clip {
        ..clip,
        roll: visit.roll,
        detour: visit.detour,
        is_gentle: visit.is_gentle,
      })
    }
  }

  plan_of(clips, Mission {
    turn_rate: settings.turn_rate,
    keep_out: settings.keep_out,
    trusts_shadow: settings.trusts_shadow,
    earth_latitude: settings.earth_latitude,
    earth_longitude: settings.earth_longitude,
    recorder: min(settings.recorder, 25_000),
    downlink_rate: settings.downlink_rate % 30 + 1,
    lock_on: settings.lock_on,
  })
}

fn shortfalls(review: Review) -> List<Shortfall> {
  lost: List<Shortfall> = review.recorder.batches.map(batch => Shortfall.lost(batch.clip.id))
  (lost + [Shortfall.left_aboard]).filter(it => review.recorder.mbit_of(it) > 0)
}

test "any downlink that's suggested keeps its promises" (settings: Mission, visits: Visits) {
  set_time_limit(120s)
  plan = varied(settings, visits)
  for shortfall in shortfalls(review_of(plan)) { _ = mend(plan, shortfall) }
}

// The longest downlink with some roll that fits after a clip, found by flying it, if it brings no
// Sun.
fn rival(plan: Plan, place: Int, roll: Bearing) -> Review? {
  clips = plan.schedule.clips
  (start, end) = (clips[place].end, clips.get(place + 1)?.start else plan.seconds())
  filling = try rolled(99, 0, 1, roll).with_times(start, end)
  turns = Flight(try plan.with_clip(filling)).turns
  late = turns[place].missing
  early = try filling.with_times(start + late, end)
  leaving = Flight(try plan.with_clip(early)).turns.get(place + 1)?.route.seconds() else 0
  (before, flight) =
    (Flight(plan), Flight(try plan.with_clip(try early.with_times(start + late, end - leaving))))
  (old_review, review) = (Review(before), Review(flight))
  if not misses_no_more(flight, before) or not spans.includes(old_review.glare, review.glare) {
    return none
  }

  review
}

test "no plain downlink does better than the one that's suggested" (
  settings: Mission,
  visits: Visits,
  place: u8,
  roll: Bearing,
) {
  set_time_limit(120s)

  // The search never relies on the Moon's shadow, and a rival might.
  plan = varied(Mission { ..settings, trusts_shadow: false }, visits)
  if plan.schedule.clips.is_empty() { return }
  other = rival(plan, place % plan.schedule.clips.size, roll) else return
  before = review_of(plan)
  for shortfall in shortfalls(before) {
    after = mend(plan, shortfall).map(((_, review)) => review) else before
    expect after.recorder.mbit_of(shortfall) <= other.recorder.mbit_of(shortfall)
  }
}

test "no shorter downlink does as well as the one that's suggested, in its gap and at its roll" (
  settings: Mission,
  visits: Visits,
  offset: u16,
) {
  set_time_limit(120s)
  plan = varied(Mission { ..settings, trusts_shadow: false }, visits)
  (flight, before) = (Flight(plan), review_of(plan))
  for shortfall in shortfalls(before) {
    clip = suggest(plan, shortfall) else continue
    left = review_of(plan.with_clip(clip) else panic("it fits")).recorder.mbit_of(shortfall)

    // A rival is a second shorter. It's cut at either end, or ends with the gap or anywhere later.
    last = plan.schedule.clips.first_where(it => it.start >= clip.end)?.start else plan.seconds()
    for end in [clip.end - 1, clip.end, last, last - offset % (last - clip.start)] {
      shorter = clip.with_times(end - clip.span().seconds() + 1, end) else continue
      flown = Flight(plan.with_clip(shorter) else continue)
      other = Review(flown)
      expect other.recorder.mbit_of(shortfall) > left
        or not misses_no_more(flown, flight)
        or not spans.includes(before.glare, other.glare)
    }
  }
}
