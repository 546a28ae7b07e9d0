import ./flight { Flight }
import ./helpers { Sketch, downlink, imaging, plain, plan_of, rolled, sketched }
import ./mission { Mission }
import ./review { Review }

fn first_remedy(clips: [Clip]) -> Remedy {
  remedy_for(plan_of(clips), Review(Flight(plan_of(clips))).findings[0])
}

test "a sunstruck downlink is rolled to face the other way" {
  expect first_remedy([rolled(1, 0, 99, 80)])
    == :change("Roll away from the Sun", rolled(1, 0, 99, -90))
}

test "a clip is trimmed to its longest part in view, if it has one" {
  expect first_remedy([downlink(1, 2000, 6000)]) is :change(_, clip)
    and clip == downlink(1, 4928, 6000)
  expect first_remedy([imaging(1, :plato, 4000, 4100)]) is :advice(_)
}

test "a trim keeps a downlink's contact, and not a longer part that's all missing seconds" {
  // The turn lasts until 2200 s, and Earth is hidden from 2139.7 s to 4927.8 s.
  clips = [rolled(1, 0, 1000, 0), rolled(2, 1010, 5500, -60)]
  plan = plan_of(clips, Mission { ..plain, turn_rate: 0.05 })
  expect remedy_for(plan, Review(Flight(plan)).findings[1])
    == :change("Trim to what's in view", rolled(2, 4928, 5500, -60))
}

test "a remedy fits the plan, and clears its fault" (mission: Mission, from: Sketch, to: Sketch) {
  set_time_limit(120s)
  plan = sketched(mission, [from, to])
  for finding in Review(Flight(plan)).findings {
    :change(_, clip) = remedy_for(plan, finding) else continue
    mended = Flight(plan.with_clip(clip) else panic("the remedy overlaps another clip"))
    expect not Review(mended).findings.any(
      it => it.fault == finding.fault and match it.step.activity {
        :hold => false
        :turn(turn) => it.fault is :short_gap and turn.clip.id == clip.id
        :point(pointed) => pointed.id == clip.id
      }
    )
  }
}

// The longest unbroken contact from a second on.
fn best_contact(plan: Plan, from: Int) -> Int {
  contacts = Review(Flight(plan)).contacts.filter(span => span.start >= from)
  contacts.map(span => span.seconds()).max() else 0
}

test "a trim is offered just when there's contact to keep, and keeps the longest" {
  set_time_limit(120s)

  // The turn takes 20 s a degree, so it may end before the clip, in view, or behind the Moon.
  (start, end) = (each(1010, 1500, 2100, 3000), each(4000, 5000, 5500, 7000))
  clips = [rolled(1, 0, 1000, 0), rolled(2, start, end, each(0, -30, -50, -60, -170))]
  plan = plan_of(clips, Mission { ..plain, turn_rate: 0.05 })
  for finding in Review(Flight(plan)).findings.filter(it => it.fault is :blackout) {
    if remedy_for(plan, finding) is :change(_, clip) {
      mended = plan.with_clip(clip) else panic("the remedy overlaps another clip")
      expect best_contact(plan, start) > 0
        and best_contact(mended, start) == best_contact(plan, start)
    } else {
      expect best_contact(plan, start) == 0
    }
  }
}

// A generated clip's length is too short to span two passes, so this stretches the middle one.
fn with_long_clip(mission: Mission, sketches: [Sketch]) -> Plan {
  clips = sketched(mission, sketches).schedule.clips
  extra = clips[1].span().seconds() * 5
  stretched = [
    clips[0],
    Clip { ..clips[1], end: clips[1].end + extra },
    Clip { ..clips[2], start: clips[2].start + extra, end: clips[2].end + extra },
  ]
  plan_of(stretched, Mission {
    ..mission,
    orbits: 1,
    least_elevation: mission.least_elevation % 20,
  })
}

test "no trim costs a second of contact or imaging" (
  mission: Mission,
  first: Sketch,
  second: Sketch,
  third: Sketch,
) {
  set_time_limit(120s)
  plan = with_long_clip(mission, [first, second, third])
  before = Review(Flight(plan))
  for finding in before.findings {
    :change("Trim to what's in view", clip) = remedy_for(plan, finding) else continue
    after = Review(Flight(plan.with_clip(clip) else panic("the trim overlaps another clip")))
    for it in 0..after.recorder.seconds() {
      expect spans.covers(after.contacts, it) >= spans.covers(before.contacts, it)
      expect spans.covers(after.imaging, it) >= spans.covers(before.imaging, it)
    }
  }
}
