import ./flight { Flight }
import ./helpers { Sketch, downlink, imaging, plain, plan_of, rolled, sketched, with_low_elevation }
import ./mission { Mission }
import ./moon { Crater }
import ./reference

test "a downlink starts now, or when Earth rises, or after time for a turn" {
  plan = plan_of([downlink(1, 0, 500)])
  expect place(plan, :earth, 1000) == :found(downlink(2, 1000, 1900))
  expect place(plan, :earth, 1800) == :found(downlink(2, 1800, 2139))
  expect place(plan, :earth, 3000) == :found(downlink(2, 4928, 5828))
  expect place(plan, :earth, each(100, 7067)) == :found(downlink(2, 620, 1520))
}

test "a crater's clip is centered on its pass" {
  // Peary is 88.7° along the lap, which is at 1742 s.
  :found(clip) = place(plan_of([]), :crater(:peary), 0) else panic("there's a pass")
  expect ((clip.start + clip.end) / 2 - 1742).abs() <= 1
}

test "a crater that never rises has no opening, but can still be placed" {
  now = each(0, 50)
  expect place(plan_of([]), :crater(:langrenus), now)
    == :out_of_view(imaging(1, :langrenus, now, now + 900))
}

test "a timeline with under 3 minutes free has no room by the playhead" {
  plan = plan_of([downlink(1, 0, 7000)])
  expect by_playhead(plan, downlink(2, 0, 1), 50) is none
  expect place(plan, :crater(:langrenus), 50) is :timeline_full
}

test "a new clip keeps above the least elevation, however brief that makes its pass" {
  plan = plan_of([], Mission { ..plain, least_elevation: each(10, 30, 60) })
  :found(clip) = place(plan, :crater(:peary), 0) else panic("there's a pass")
  expect in_view(World(plan.mission), :crater(:peary), plan.seconds()) == [clip.span()]
}

test "a tight stretch is the one that the playhead is in, or the next, or else an earlier one" {
  // No gap has time for turns of 120°, and none needs a turn.
  clips = [downlink(1, 0, 500), downlink(2, 600, 1000), downlink(3, 1001, 7067)]
  expect place(plan_of(clips), :earth, each(0, 550, 599, 1001)) == :found(downlink(4, 500, 600))
  expect place(plan_of(clips), :earth, each(600, 1000)) == :found(downlink(4, 1000, 1001))
}

test "a tight stretch leaves just the seconds that its turns need, and a clip is at most 900 s" {
  // A turn takes 20 s a degree.
  slow = Mission { ..plain, turn_rate: 0.05 }
  plan = plan_of([rolled(1, 0, 100, 10), rolled(2, 1000, 7067, -5)], slow)
  expect place(plan, :earth, 0) == :found(downlink(3, 300, 900))
  expect place(plan_of([rolled(1, 0, 100, 10), rolled(2, 2000, 7067, -5)], slow), :earth, 0)
    == :found(downlink(3, 300, 1200))
  expect place(plan_of([rolled(1, 0, 100, 10), rolled(2, 400, 7067, -5)], slow), :earth, 0)
    == :no_time_to_turn(downlink(3, 100, 280))
}

// Whether the Moon leaves a target in view for all of a second, by the reference's formulas.
fn is_seen(mission: Mission, target: Target, second: Int) -> Bool {
  :crater(crater) = target else return not reference.is_earth_ever_behind_moon(mission, second)
  [second, second + 1].all(time => {
    reference.is_crater_in_view(mission, crater, F64(time), mission.least_elevation)
  })
}

fn is_seen_throughout(mission: Mission, clip: Clip) -> Bool {
  List
    .filled_by(clip.span().seconds(), i => is_seen(mission, clip.target, clip.start + i))
    .all(it => it)
}

// Whether a clip is in free time and in view, and is flown with no missing seconds on either side.
fn is_workable(plan: Plan, clip: Clip) -> Bool {
  added = plan.with_clip(clip) else return false
  clip.end <= plan.seconds()
    and is_seen_throughout(plan.mission, clip)
    and Flight(added).turns.all(turn => {
      turn.missing == 0 or (turn.clip.id != clip.id and turn.start != clip.end)
    })
}

// A clip in one of the free stretches that have some target in view, which may lack time to turn.
fn rival(plan: Plan, pick: u16, length: u8) -> Clip? {
  var free = List<Clip>()
  for target in Crater.all.map(it => Target.crater(it)) + [Target.earth] {
    for start in pick % 50..plan.seconds() by 50 {
      clip = Clip { id: 99, target, start, end: start + 1 + length }
      if plan.schedule.has_room_for(clip) and is_seen(plan.mission, target, start) {
        free.push(clip)
      }
    }
  }

  if free.is_empty() { none } else { free[Int(pick) * 7919 % free.size] }
}

test "wherever a clip could be typed in, in view and with time to turn, a place in view is found" (
  mission: Mission,
  sketches: List<Sketch>,
  now: u16,
  pick: u16,
  length: u8,
) {
  set_time_limit(120s)
  plan = sketched(with_low_elevation(mission), sketches)
  typed = rival(plan, pick, length) else return
  :found(clip) = place(plan, typed.target, now % plan.seconds()) else {
    expect not is_workable(plan, typed)
    return
  }

  expect clip.target == typed.target and plan.schedule.get(clip.id) is none
  expect clip.span().seconds() <= 900 and plan.schedule.has_room_for(clip)
  expect is_seen_throughout(plan.mission, clip)

  // Only a clip with time for turns of 120° is placed without timing its own.
  margin = 12_000.ceil_div(plan.mission.turn_rate.units)
  if plan.schedule.clips.all(it => it.end + margin <= clip.start or clip.end + margin <= it.start) {
    return
  }

  // It takes the whole of its stretch, up to the usual length.
  expect is_workable(plan, clip)
  for longer in [
    clip.with_times(clip.start - 10, clip.end),
    clip.with_times(clip.start, clip.end + 1),
  ] {
    if longer is some(it) and it.span().seconds() <= 900 { expect not is_workable(plan, it) }
  }
}
