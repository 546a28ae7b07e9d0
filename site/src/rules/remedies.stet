import ./clip { Clip }
import ./openings
import ./placing
import ./plan { Plan }
import ./recorder { Shortfall }
import ./review { Finding }
import ./spans { Span }
import ./turn { Turn }
import ./world { World }

// What can be done about a finding. A detour or a downlink takes a search, which waits until it's
// asked for.
pub type Remedy =
  | change(label: Text, clip: Clip)
  | detour(Turn)
  | downlink(Shortfall)
  | advice(Text)

pub fn remedy_for(plan: Plan, finding: Finding) -> Remedy {
  match (finding.fault, finding.step.activity) {
    (:glare, :turn(turn)) => :detour(turn)
    (:glare, :point(clip)) => out_of_the_sun(World(plan.mission), clip)
    (:glare, :hold) =>
      :advice("This holds the attitude of the clip beside it, so change that clip.")
    (:short_gap, :turn(turn)) => later(plan, turn)
    (:blackout | :below_horizon | :too_low, :point(clip)) =>
      trimmed(World(plan.mission), clip, finding.step.span)
    (:lagging, _) =>
      :advice("Fly higher, raise the rate limit, or image before the craft is overhead.")
    (:dark, _) => :advice("Choose a sunlit crater, or move the Sun in the Mission tab.")
    (:overflow, :point(clip)) => :downlink(:lost(clip.id))
    (:left_aboard, _) => :downlink(:left_aboard)
    else => panic("a review finds this fault only in another kind of step")
  }
}

fn out_of_the_sun(world: World, clip: Clip) -> Remedy {
  if clip.target is not :earth {
    return :advice("Use another part of the pass, or another crater.")
  }

  roll = world.earth.bearing_of(-world.sun.up).round().to_int_clamped(-180, 180)
  :change("Roll away from the Sun", Clip { ..clip, roll })
}

fn later(plan: Plan, turn: Turn) -> Remedy {
  clip = placing.delayed(plan.schedule, turn.clip, turn.missing, plan.seconds())
    else return :advice("There's no room to start this clip later, so move it or its neighbors.")
  :change("Start {turn.missing} s later", clip)
}

// Only the seconds in `pointing` are worth keeping, since a late turn takes up the others.
fn trimmed(world: World, clip: Clip, pointing: Span) -> Remedy {
  visible = spans.within(openings.in_view(world, clip.target, clip.end), clip.span())
  longest = visible
      .filter(span => span.end > pointing.start)
      .max_by(span => span.end - max(span.start, pointing.start))
    else return :advice("Select the clip to see when its target is in view, and drag it there.")
  :change("Trim to what's in view", Clip { ..clip, start: longest.start, end: longest.end })
}
