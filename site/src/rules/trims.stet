// The button Trim to what's in view.
import ./clip { Clip }
import ./flight { Flight }
import ./harm
import ./openings
import ./plan { Plan }
import ./review { Review }
import ./spans { Span }
import ./world { World }

// Cuts a clip's ends, down to its first and last passes that have contact or imaging. If none has,
// as when a crater is dark, it keeps those that aren't taken up by a late turn. Returns none if
// that leaves nothing.
pub fn suggest(world: World, review: Review, clip: Clip, pointing: Span) -> Clip? {
  passes = spans.within(openings.in_view(world, clip.target, clip.end), clip.span())
  working = if clip.target is :earth { review.contacts } else { review.imaging }
  useful = passes.filter(pass => not spans.within(working, pass).is_empty())
  kept = if useful.is_empty() { passes.filter(pass => pass.end > pointing.start) } else { useful }
  Clip { ..clip, start: try kept.first()?.start, end: try kept.last()?.end }
}

// A trim moves the turns beside its clip, which can make the craft later for that clip or another.
// Returns none if that would cost any contact or imaging.
pub fn apply(plan: Plan, cut: Clip) -> Plan? {
  claim result is none or result == plan.with_clip(cut)
  claim if result is some(changed) {
    if Flight(plan) returns flight and Flight(changed) returns mended {
      if Review(flight) returns before and Review(mended) returns after {
        harm.loses_no_second(before, after)
      }
    }
  }

  changed = try plan.with_clip(cut)
  (before, after) = (Review(Flight(plan)), Review(Flight(changed)))
  if harm.keeps_contact_and_imaging(before, after) { changed } else { none }
}
