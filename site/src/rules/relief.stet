// Finds one more downlink, to get more of the pictures home. A search proposes downlinks, and
// nothing is suggested until the whole plan has been flown and reviewed with it.
import ./clip { Clip }
import ./flight { Flight }
import ./plan { Plan }
import ./proposals
import ./recorder { Shortfall }
import ./review { Review }
import ./spans

pub fn suggest(plan: Plan, shortfall: Shortfall) -> Clip? {
  flight = Flight(plan)
  before = Review(flight)
  for clip in proposals.downlinks(plan, flight, before, shortfall) {
    if clip.target is not :earth or clip.end > plan.seconds() { continue }
    if plan.schedule.get(clip.id) is not none { continue }
    mended = Flight(plan.with_clip(clip) else continue)
    after = Review(mended)
    if after.recorder.mbit_of(shortfall) < before.recorder.mbit_of(shortfall)
        and misses_no_more(mended, flight)
        and spans.includes(before.glare, after.glare)
        and spans.includes(after.imaging, before.imaging)
        and spans.includes(after.contacts, before.contacts) {
      return clip
    }
  }

  none
}

fn misses_no_more(mended: Flight, flight: Flight) -> Bool {
  mended.turns.all(turn => {
    turn.missing == 0
      or flight.turns.any(was => was.clip == turn.clip and was.missing >= turn.missing)
  })
}
