import ./helpers {
  Sketch, downlink, expect_contact_and_imaging_kept, imaging, plain, plan_of, review_of, rolled,
  sketched, with_low_elevation,
}
import ./mission { Mission }

fn first_remedy(clips: [Clip]) -> Remedy { remedies_of(plan_of(clips))[0] }

fn remedies_of(plan: Plan) -> List<Remedy> {
  review = review_of(plan)
  review.findings.map(finding => remedy_for(plan, review, finding))
}

fn is_about_passes(remedy: Remedy) -> Bool {
  remedy is :advice(words) and words.contains("spans more than one pass")
}

test "a sunstruck downlink is rolled to face the other way" {
  expect first_remedy([rolled(1, 0, 99, 80)])
    == :change("Roll away from the Sun", rolled(1, 0, 99, -90))
}

test "a clip is trimmed at its ends, if any are hidden and it has a part in view" {
  expect first_remedy([downlink(1, 2000, 4000)]) == :trim(downlink(1, 2000, 2139))
  expect first_remedy([downlink(1, 3000, 6000)]) == :trim(downlink(1, 4928, 6000))
  expect is_about_passes(first_remedy([downlink(1, 2000, 6000)]))
  expect first_remedy([imaging(1, :plato, 4000, 4100)]) is :advice(words)
    and words.contains("drag it there")
}

test "a dark crater's clip keeps all of its passes, though none has imaging" {
  plan = plan_of([imaging(1, :plato, 0, 12_500)], Mission { sun_longitude: 180 })
  expect remedies_of(plan).has(:trim(imaging(1, :plato, 339, 11_884)))
}

test "a pass at a clip's end is cut if the craft is too slow for all of it" {
  // The clip starts with the craft over Peary, and it has only caught up by the next lap.
  plan = plan_of([imaging(1, :peary, 1742, 9000)], Mission { ..plain, turn_rate: 0.1 })
  expect review_of(plan).imaging.all(span => span.start > 8000)
  expect remedies_of(plan).any(it => it is :trim(cut) and cut.start > 8000)
}

test "a trim keeps a downlink's contact, and not a longer part that's all missing seconds" {
  // The turn lasts until 2200 s, and Earth is hidden from 2139.7 s to 4927.8 s.
  clips = [rolled(1, 0, 1000, 0), rolled(2, 1010, 5500, -60)]
  plan = plan_of(clips, Mission { ..plain, turn_rate: 0.05 })
  expect remedies_of(plan)[1] == :trim(rolled(2, 4928, 5500, -60))
}

test "a remedy fits the plan, and clears its fault" (mission: Mission, from: Sketch, to: Sketch) {
  set_time_limit(120s)
  plan = sketched(mission, [from, to])
  review = review_of(plan)
  for finding in review.findings {
    (:change(_, clip) | :trim(clip)) = remedy_for(plan, review, finding) else continue
    mended = plan.with_clip(clip) else panic("the remedy overlaps another clip")
    after = review_of(mended)
    left = after.findings.filter(it => it.fault == finding.fault and it.concerns(clip))

    // Only what's hidden between two passes may stay.
    expect left.all(it => is_about_passes(remedy_for(mended, after, it)))
  }
}

// The stretches of contact from a second on.
fn contacts_from(plan: Plan, from: Int) -> List<Span> {
  review_of(plan).contacts.filter(span => span.start >= from)
}

test "a trim is offered just when there's contact to keep and an end to cut, and keeps it all" {
  set_time_limit(120s)

  // The turn takes 20 s a degree, so it may end before the clip, in view, or behind the Moon.
  (start, end) = (each(1010, 1500, 2100, 3000), each(4000, 5000, 5500, 7000))
  clips = [rolled(1, 0, 1000, 0), rolled(2, start, end, each(0, -30, -50, -60, -170))]
  plan = plan_of(clips, Mission { ..plain, turn_rate: 0.05 })
  (review, contacts) = (review_of(plan), contacts_from(plan, start))
  for finding in review.findings.filter(it => it.fault is :blackout) {
    remedy = remedy_for(plan, review, finding)
    expect is_about_passes(remedy) == (contacts.size == 2)
    expect (remedy is :trim(_)) == (contacts.size == 1)
    if remedy is :trim(cut) {
      mended = trims.apply(plan, cut) else panic("no turn gets any later")
      expect contacts_from(mended, start) == contacts
    }
  }
}

// A generated clip's length is too short to span two passes, so this stretches the middle one.
fn with_long_clip(mission: Mission, sketches: [Sketch]) -> Plan {
  clips = sketched(mission, sketches).schedule.clips
  extra = clips[1].span().seconds() * 5
  stretched = [
    clips[0],
    Clip { ..clips[1], end: clips[1].end + extra },
    Clip { ..clips[2], start: clips[2].start + extra, end: clips[2].end + extra },
  ]
  plan_of(stretched, Mission { ..with_low_elevation(mission), orbits: 1 })
}

test "no trim costs a second of contact or imaging" (
  mission: Mission,
  first: Sketch,
  second: Sketch,
  third: Sketch,
) {
  set_time_limit(120s)
  plan = with_long_clip(mission, [first, second, third])
  before = review_of(plan)
  for finding in before.findings {
    :trim(cut) = remedy_for(plan, before, finding) else continue

    // What's cut has none itself, so only a moved turn can get the trim refused.
    whole = plan.schedule.get(cut.id) else panic("a trim is of one of the plan's clips")
    for working in [before.contacts, before.imaging] {
      expect spans.within(working, cut.span()) == spans.within(working, whole.span())
    }

    expect_contact_and_imaging_kept(before, review_of(trims.apply(plan, cut) else continue))
  }
}
