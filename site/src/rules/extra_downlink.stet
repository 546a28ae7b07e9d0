// The button Add a downlink, which gets more of the pictures home. A search proposes downlinks, and
// none is suggested until the whole plan has been flown and reviewed with it.
import ./clip { Clip }
import ./downlink_search
import ./flight { Flight }
import ./harm
import ./plan { Plan }
import ./recorder { Shortfall }
import ./review { Review }
import ./spans

pub fn suggest(plan: Plan, shortfall: Shortfall) -> Clip? {
  // It's a new downlink within the timeline, and every other clip stays as it is.
  claim if result is some(clip) {
    clip.target is :earth
      and clip.end <= plan.seconds()
      and every other in plan.schedule.clips { other.id != clip.id }
      and plan.with_clip(clip) is not none
  }

  claim if result is some(clip) and plan.with_clip(clip) is some(changed) {
    if Flight(plan) returns flight and Flight(changed) returns mended {
      if Review(flight) returns before and Review(mended) returns after {
        after.recorder.mbit_of(shortfall) < before.recorder.mbit_of(shortfall)
          and does_no_harm(before, after)
          and every turn in mended.turns {
            turn.missing == 0
              or any was in flight.turns { was.clip == turn.clip and was.missing >= turn.missing }
          }
      }
    }
  }

  flight = Flight(plan)
  before = Review(flight)
  for clip in downlink_search.candidates(plan, flight, before, shortfall) {
    if clip.target is not :earth or clip.end > plan.seconds() { continue }
    if plan.schedule.get(clip.id) is not none { continue }
    mended = Flight(plan.with_clip(clip) else continue)
    after = Review(mended)
    if after.recorder.mbit_of(shortfall) < before.recorder.mbit_of(shortfall)
        and misses_no_more(mended, flight)
        and spans.includes(before.glare, after.glare)
        and harm.keeps_contact_and_imaging(before, after) {
      return clip
    }
  }

  none
}

// No second gains Sun, or loses imaging or contact.
spec fn does_no_harm(before: Review, after: Review) -> Bool {
  harm.loses_no_second(before, after) and every second: Int {
    spans.covers(before.glare, second) or not spans.covers(after.glare, second)
  }
}

fn misses_no_more(mended: Flight, flight: Flight) -> Bool {
  mended.turns.all(turn => {
    turn.missing == 0
      or flight.turns.any(was => was.clip == turn.clip and was.missing >= turn.missing)
  })
}
