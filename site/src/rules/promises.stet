// These follow a plan all the way to what the page says of it, so they cover the joins between the
// flight and the review.
import ./attitude { degrees_between }
import ./flight { Flight, missing_before }
import ./plan { Plan }
import ./review { Review }
import ./spans

// A plan that's exported with no warning keeps the Sun out of the camera, from its first instant to
// its last.
pub proof fn no_warning_means_no_sun(plan: Plan, second: Int) {
  claim if Flight(plan) returns flight and Review(flight) returns review {
    if not review.has_serious_fault() and 0 <= second <= flight.seconds() and flight.seconds() > 0 {
      flight.world.sun_angle(flight.attitude(second)) >= F64(plan.mission.keep_out)
        or (plan.mission.trusts_shadow and flight.world.is_in_shadow(second))
    }
  }
}

// That goes for the sweep from each whole second to the next too.
pub proof fn no_warning_means_no_graze(plan: Plan, second: Int) {
  claim if Flight(plan) returns flight and Review(flight) returns review {
    if not review.has_serious_fault() and 0 <= second < flight.seconds() {
      flight.world.closest_to_sun(flight.attitude(second), flight.attitude(second + 1))
          >= F64(plan.mission.keep_out)
        or (plan.mission.trusts_shadow
          and flight.world.is_in_shadow(second)
          and flight.world.is_in_shadow(second + 1))
    }
  }
}

// In such a plan, each turn also fits between its two clips.
pub proof fn no_warning_means_turns_fit(plan: Plan) {
  spec clips = plan.schedule.clips
  claim if Flight(plan) returns flight and Review(flight) returns review {
    review.has_serious_fault() or every place, turn in flight.turns {
      turn.route.first.seconds + turn.route.last.seconds
        <= clips[place + 1].start - clips[place].end
    }
  }
}

// And the craft is never off the attitude that a crater's clip asks for, up to its last instant.
pub proof fn no_warning_means_craters_are_tracked(plan: Plan, place: Int, second: Int) {
  spec clips = plan.schedule.clips
  claim if Flight(plan) returns flight and Review(flight) returns review {
    if 0 <= place < clips.size
        and clips[place].target is :crater(_)
        and clips[place].start <= second <= clips[place].end
        and degrees_between(flight.attitude(second), flight.world.aim(clips[place], second))
          > 1e-6 {
      review.has_serious_fault()
    }
  }
}

// A second is contact just when it's in a downlink, after that clip's missing seconds, and has
// Earth in view for all of it.
pub proof fn contact_follows_the_plan(plan: Plan, second: Int) {
  claim if Flight(plan) returns flight and Review(flight) returns review {
    is_in_downlink = any place, clip in plan.schedule.clips {
      clip.target is :earth
        and clip.start + missing_before(flight.turns, place) <= second < clip.end
    }

    spans.covers(review.contacts, second)
      == (is_in_downlink and not flight.world.loses_earth_in(second))
  }
}

// Earth gets only pictures that were aboard before that second began, and only if it has been in
// contact, and in view, for that second and all of the lock-on before it.
pub proof fn nothing_is_sent_early_or_unheard(plan: Plan, second: Int) {
  claim if Flight(plan) returns flight and Review(flight) returns review {
    tallies = review.recorder.tallies
    if 0 <= second < flight.seconds() and tallies[second + 1].sent != tallies[second].sent {
      tallies[second].sent
          < tallies[second + 1].sent
          <= tallies[second].taken - tallies[second].lost
        and every earlier in second - plan.mission.lock_on..=second {
          spans.covers(review.contacts, earlier) and not flight.world.loses_earth_in(earlier)
        }
    }
  }
}

// No picture is lost unless the recorder is then full, and it never holds more than the plan's
// size.
pub proof fn only_a_full_recorder_loses(plan: Plan, second: Int) {
  claim if Flight(plan) returns flight and Review(flight) returns review {
    tallies = review.recorder.tallies
    if 0 <= second < flight.seconds() {
      0 <= tallies[second + 1].aboard <= plan.mission.recorder
        and (tallies[second + 1].lost == tallies[second].lost
          or tallies[second + 1].aboard == plan.mission.recorder)
    }
  }
}
