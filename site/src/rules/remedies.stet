import ./clip { Clip }
import ./findings { Finding }
import ./flight { Flight }
import ./openings
import ./placing
import ./plan { Plan }
import ./recorder { Shortfall }
import ./review { Review }
import ./spans { Span }
import ./turn { Turn }
import ./world { World }

// What can be done about a finding. A detour or a downlink takes a search, and a trim takes a
// flight, which wait until they're asked for.
pub type Remedy =
  | change(label: Text, clip: Clip)
  | trim(Clip)
  | detour(Turn)
  | downlink(Shortfall)
  | advice(Text)

pub fn remedy_for(plan: Plan, review: Review, finding: Finding) -> Remedy {
  // Only what's left aboard has no step.
  step = finding.step else return :downlink(:left_aboard)
  match (finding.fault, step.activity) {
    (:glare, :turn(turn)) => :detour(turn)
    (:glare, :point(clip)) => out_of_the_sun(World(plan.mission), clip)
    (:glare, :hold) =>
      :advice("This holds the attitude of the clip beside it, so change that clip.")
    (:short_gap, :turn(turn)) => later(plan, turn)
    (:blackout | :below_horizon | :too_low, :point(clip)) =>
      trimmed(World(plan.mission), review, clip, step.span)
    (:lagging, _) =>
      :advice("Fly higher, raise the rate limit, or image before the craft is overhead.")
    (:dark, _) => :advice("Choose a sunlit crater, or move the Sun in the Mission tab.")
    (:overflow, :point(clip)) => :downlink(:lost(clip.id))
    else => panic("a review finds this fault only in another kind of step")
  }
}

fn out_of_the_sun(world: World, clip: Clip) -> Remedy {
  if clip.target is not :earth {
    return :advice("Use another part of the pass, or another crater.")
  }

  roll = world.earth.bearing_of(-world.sun.up).round().to_int_clamped(-180, 180)
  :change("Roll away from the Sun", Clip { ..clip, roll })
}

fn later(plan: Plan, turn: Turn) -> Remedy {
  clip = placing.delayed(plan.schedule, turn.clip, turn.missing, plan.seconds())
    else return :advice("There's no room to start this clip later, so move it or its neighbors.")
  :change("Start {turn.missing} s later", clip)
}

// Cuts a clip's ends, down to its first and last passes that have contact or imaging. If none has,
// as when a crater is dark, it keeps those that aren't taken up by a late turn.
fn trimmed(world: World, review: Review, clip: Clip, pointing: Span) -> Remedy {
  passes = spans.within(openings.in_view(world, clip.target, clip.end), clip.span())
  working = if clip.target is :earth { review.contacts } else { review.imaging }
  useful = passes.filter(pass => not spans.within(working, pass).is_empty())
  kept = if useful.is_empty() { passes.filter(pass => pass.end > pointing.start) } else { useful }
  if kept.is_empty() {
    return :advice("Select the clip to see when its target is in view, and drag it there.")
  }

  cut = Clip { ..clip, start: kept[0].start, end: kept[kept.size - 1].end }
  if cut == clip {
    return :advice(
      "This clip spans more than one pass, and a trim can't cut the time between them."
    )
  }

  :trim(cut)
}

// A trim moves the turns beside its clip, which can make the craft later for that clip or another.
// Returns none if that would cost any contact or imaging.
pub fn with_trim(plan: Plan, cut: Clip) -> Plan? {
  claim result is none or result == plan.with_clip(cut)
  claim if result is some(changed) {
    if Flight(plan) returns flight and Flight(changed) returns mended {
      if Review(flight) returns before and Review(mended) returns after {
        every second: Int {
          (spans.covers(after.imaging, second) or not spans.covers(before.imaging, second))
            and (spans.covers(after.contacts, second) or not spans.covers(before.contacts, second))
        }
      }
    }
  }

  changed = try plan.with_clip(cut)
  (before, after) = (Review(Flight(plan)), Review(Flight(changed)))
  if not spans.includes(after.imaging, before.imaging) { return none }
  if not spans.includes(after.contacts, before.contacts) { return none }
  changed
}
