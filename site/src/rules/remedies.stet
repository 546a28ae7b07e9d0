// Chooses the button or the advice for each finding. Roll away from the Sun and Start … s later are
// here. The other buttons are in trims.stet, detours.stet and extra_downlink.stet.
import ./clip { Clip }
import ./findings { Finding }
import ./placing
import ./plan { Plan }
import ./recorder { Shortfall }
import ./review { Review }
import ./spans { Span }
import ./trims
import ./turn { Turn }
import ./world { World }

// What can be done about a finding. A detour or a downlink takes a search, and a trim takes a
// flight, which wait until they're asked for.
pub type Remedy =
  | change(label: Text, clip: Clip)
  | trim(Clip)
  | detour(Turn)
  | downlink(Shortfall)
  | advice(Text)

pub fn remedy_for(plan: Plan, review: Review, finding: Finding) -> Remedy {
  // Only what's left aboard has no step.
  step = finding.step else return :downlink(:left_aboard)
  match (finding.fault, step.activity) {
    (:glare, :turn(turn)) => :detour(turn)
    (:glare, :point(clip)) => out_of_the_sun(World(plan.mission), clip)
    (:glare, :hold) =>
      :advice("This holds the attitude of the clip beside it, so change that clip.")
    (:short_gap, :turn(turn)) => later(plan, turn)
    (:blackout | :below_horizon | :too_low, :point(clip)) =>
      trim(World(plan.mission), review, clip, step.span)
    (:lagging, _) =>
      :advice("Fly higher, raise the rate limit, or image before the craft is overhead.")
    (:dark, _) => :advice("Choose a sunlit crater, or move the Sun in the Mission tab.")
    (:overflow, :point(clip)) => :downlink(:lost(clip.id))
    else => panic("a review finds this fault only in another kind of step")
  }
}

fn out_of_the_sun(world: World, clip: Clip) -> Remedy {
  if clip.target is not :earth {
    return :advice("Use another part of the pass, or another crater.")
  }

  roll = world.earth.bearing_of(-world.sun.up).round().to_int_clamped(-180, 180)
  :change("Roll away from the Sun", Clip { ..clip, roll })
}

fn later(plan: Plan, turn: Turn) -> Remedy {
  clip = placing.delayed(plan.schedule, turn.clip, turn.missing, plan.seconds())
    else return :advice("There's no room to start this clip later, so move it or its neighbors.")
  :change("Start {turn.missing} s later", clip)
}

fn trim(world: World, review: Review, clip: Clip, pointing: Span) -> Remedy {
  cut = trims.suggest(world, review, clip, pointing)
    else return :advice("Select the clip to see when its target is in view, and drag it there.")
  if cut == clip {
    return :advice(
      "This clip spans more than one pass, and a trim can't cut the time between them."
    )
  }

  :trim(cut)
}
