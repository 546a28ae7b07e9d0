// Which seconds of a crater's clip are imaging, and what spoils the rest.
import ./attitude { degrees_between, rounding }
import ./clip { Clip }
import ./findings { Fault, Finding, has_fault }
import ./flight { Flight, Step }
import ./moon { Crater }
import ./spans { Span }
import ./world { World }

// Adds a step's seconds of imaging to `pictured`, and returns a finding for each fault in the rest.
pub fn check_crater(
  flight: Flight,
  step: Step,
  clip: Clip,
  crater: Crater,
  edit pictured: List<Span>,
) -> List<Finding> {
  proved require spans.are_runs(pictured, step.span.start), step.span.start < step.span.end
  claim spans.are_runs(pictured, step.span.end)
  claim every second: Int {
    spans.covers(pictured, second)
      == (spans.covers(old pictured, second)
        or (step.span.has(second) and is_pictured(flight, clip, crater, second)))
  }

  claim every finding in result {
    finding.fault is :below_horizon | :too_low | :lagging | :dark and finding.seconds > 0
  }

  claim has_fault(result, :lagging)
    == any second in step.span.start..step.span.end { lags_during(flight, clip, second) }

  var spoiled = Map<Fault, Finding>()
  for second in step.span.start..step.span.end {
    invariant every fault, finding in spoiled {
      finding.fault == fault
        and fault is :below_horizon | :too_low | :lagging | :dark
        and finding.seconds > 0
    }

    invariant spoiled.has(:lagging)
      == any done in step.span.start..second { lags_during(flight, clip, done) }

    invariant spans.are_runs(pictured, second)
    invariant every done: Int {
      spans.covers(pictured, done)
        == (spans.covers(old pictured, done)
          or (step.span.start <= done < second and is_pictured(flight, clip, crater, done)))
    }

    // A clip that the craft can't follow is a serious fault, whether or not there's anything to
    // see.
    is_lagging = is_behind(flight, clip, second) or is_behind(flight, clip, second + 1)
    if is_lagging { count_fault(edit spoiled, :lagging, second, step) }
    if what_hides(flight.world, crater, second) is some(fault) {
      count_fault(edit spoiled, fault, second, step)
    } else if not is_lagging {
      spans.add_second(edit pictured, second)
    }
  }

  spoiled.values()
}

// Counts one more second toward the step's finding of this fault.
fn count_fault(edit spoiled: Map<Fault, Finding>, fault: Fault, second: Size, step: Step) {
  spoiled.get_or_insert(fault, Finding { fault, start: second, step }).seconds += 1
}

fn is_behind(flight: Flight, clip: Clip, second: Int) -> Bool {
  claim result == is_off_target(flight, clip, second)

  flight.attitude(second).degrees_to(flight.world.aim(clip, second)) > rounding
}

fn what_hides(world: World, crater: Crater, second: Int) -> Fault? {
  claim result is none | some(:below_horizon | :too_low | :dark)

  if not world.can_see(crater, second) {
    return if world.elevation_in(crater, second) > 0.0 { :too_low } else { :below_horizon }
  }

  if world.is_sunlit(crater) { none } else { :dark }
}

// Whether a step is off the attitude that its crater asks for, as any of its seconds begins or
// ends.
pub spec fn lags_in(flight: Flight, step: Step) -> Bool {
  step.activity is :point(clip)
    and clip.target is :crater(_)
    and any second in step.span.start..step.span.end { lags_during(flight, clip, second) }
}

pub spec fn images_in(flight: Flight, step: Step, second: Int) -> Bool {
  step.span.start <= second < step.span.end
    and step.activity is :point(clip)
    and clip.target is :crater(crater)
    and is_pictured(flight, clip, crater, second)
}

spec fn is_pictured(flight: Flight, clip: Clip, crater: Crater, second: Int) -> Bool {
  flight.world.elevation_in(crater, second) > F64(flight.world.mission.least_elevation)
    and flight.world.is_sunlit(crater)
    and not lags_during(flight, clip, second)
}

spec fn lags_during(flight: Flight, clip: Clip, second: Int) -> Bool {
  is_off_target(flight, clip, second) or is_off_target(flight, clip, second + 1)
}

spec fn is_off_target(flight: Flight, clip: Clip, second: Int) -> Bool {
  0 <= second < flight.track.attitudes.size
    and degrees_between(flight.track.attitudes[second], flight.world.aim(clip, second)) > 1e-6
}
