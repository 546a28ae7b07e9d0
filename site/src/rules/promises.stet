// These follow a plan all the way to what the page says of it, so they cover the joins between the
// flight and the review.
import ./attitude { Attitude, degrees_between }
import ./clip { Clip }
import ./flight { Activity, Flight, missing_before }
import ./plan { Plan }
import ./review { Review }
import ./spans
import ./turn { Route, Turn }
import ./world { World }

// A plan that's exported with no warning keeps the Sun out of the camera, from its first instant to
// its last.
pub proof fn no_warning_means_no_sun(plan: Plan, second: Int) {
  claim if Flight(plan) returns flight and Review(flight) returns review {
    if not review.has_serious_fault() and 0 <= second <= flight.seconds() and flight.seconds() > 0 {
      flight.world.sun_angle(flight.attitude(second)) >= F64(plan.mission.keep_out)
        or (plan.mission.trusts_shadow and flight.world.is_in_shadow(second))
    }
  }
}

// That goes for the sweep from each whole second to the next too.
pub proof fn no_warning_means_no_graze(plan: Plan, second: Int) {
  claim if Flight(plan) returns flight and Review(flight) returns review {
    if not review.has_serious_fault() and 0 <= second < flight.seconds() {
      flight.world.closest_to_sun(flight.attitude(second), flight.attitude(second + 1))
          >= F64(plan.mission.keep_out)
        or (plan.mission.trusts_shadow
          and flight.world.is_in_shadow(second)
          and flight.world.is_in_shadow(second + 1))
    }
  }
}

// In such a plan, each turn also fits between its two clips.
pub proof fn no_warning_means_turns_fit(plan: Plan) {
  spec clips = plan.schedule.clips
  claim if Flight(plan) returns flight and Review(flight) returns review {
    review.has_serious_fault() or every place, turn in flight.turns {
      turn.route.first.seconds + turn.route.last.seconds
        <= clips[place + 1].start - clips[place].end
    }
  }
}

// And the craft is never off the attitude that a crater's clip asks for, up to its last instant.
pub proof fn no_warning_means_craters_are_tracked(plan: Plan, place: Int, second: Int) {
  spec clips = plan.schedule.clips
  claim if Flight(plan) returns flight and Review(flight) returns review {
    if 0 <= place < clips.size
        and clips[place].target is :crater(_)
        and clips[place].start <= second <= clips[place].end
        and degrees_between(flight.attitude(second), flight.world.aim(clips[place], second))
          > 1e-6 {
      review.has_serious_fault()
    }
  }
}

// A gentle turn with a rotation to make, and room for it, is one step from clip to clip. Any other
// turn takes just the seconds that it needs, unless it's given up.
pub proof fn only_gentle_turns_fill_their_gaps(plan: Plan, place: Int) {
  spec clips = plan.schedule.clips
  claim if Flight(plan) returns flight and flight.turns.get(place) is some(turn) {
    (start, next) = (clips[place].end, clips[place + 1])
    has_rotation = turn.route.first.angle + turn.route.last.angle > 0
    end = if next.is_gentle and turn.missing == 0 and has_rotation {
      next.start
    } else {
      min(start + turn.needed(), next.end)
    }

    end == start or any step in flight.steps {
      identical(step.activity, Activity.turn(turn))
        and step.span.start == start
        and step.span.end == end
    }
  }

  if Flight(plan) returns flight and flight.turns.get(place) is some(turn) {
    prove flight.has_planned(turn)
    prove (turn.route.seconds() > 0) == (turn.route.first.angle + turn.route.last.angle > 0)
  }
}

// Its legs share the gap by their angles, to within a second, and neither has to break the limit.
pub proof fn gentle_legs_share_the_gap(world: World, from: Attitude, start: Size, clip: Clip) {
  claim if Turn(world, from, start, clip) returns turn {
    (first, last) = (turn.route.first.angle, turn.route.last.angle)
    if clip.is_gentle and turn.missing == 0 and first + last > 0 {
      (gap, share) = (clip.start - start, turn.seconds_to_detour())
      (share - 1) * (first + last) < gap * first < (share + 1) * (first + last)
        and first <= share * world.rate
        and last <= (gap - share) * world.rate
    }
  }
}

// From the same attitude, the switch changes neither a turn's route nor the seconds that it needs
// or misses.
pub proof fn the_switch_keeps_the_route(world: World, from: Attitude, start: Size, clip: Clip) {
  claim if Turn(world, from, start, Clip { ..clip, is_gentle: false }) returns ordinary
      and Turn(world, from, start, Clip { ..clip, is_gentle: true }) returns gentle {
    identical(gentle.route, ordinary.route)
      and gentle.missing == ordinary.missing
      and gentle.needed() == ordinary.needed()
  }

  // Each is the first arrival that fits, so neither can be later than the other.
  if Turn(world, from, start, Clip { ..clip, is_gentle: false }) returns ordinary
      and Turn(world, from, start, Clip { ..clip, is_gentle: true }) returns gentle {
    prove identical(Route(world, from, gentle.clip, clip.start + ordinary.missing), ordinary.route)
    prove identical(Route(world, from, ordinary.clip, clip.start + gentle.missing), gentle.route)
    prove gentle.missing <= ordinary.missing
    prove ordinary.missing <= gentle.missing
  }
}

// A second is contact just when it's in a downlink, after that clip's missing seconds, and has
// Earth in view for all of it.
pub proof fn contact_follows_the_plan(plan: Plan, second: Int) {
  claim if Flight(plan) returns flight and Review(flight) returns review {
    is_in_downlink = any place, clip in plan.schedule.clips {
      clip.target is :earth
        and clip.start + missing_before(flight.turns, place) <= second < clip.end
    }

    spans.covers(review.contacts, second)
      == (is_in_downlink and not flight.world.loses_earth_in(second))
  }
}

// Earth gets only pictures that were aboard before that second began, and only if it has been in
// contact, and in view, for that second and all of the lock-on before it.
pub proof fn nothing_is_sent_early_or_unheard(plan: Plan, second: Int) {
  claim if Flight(plan) returns flight and Review(flight) returns review {
    tallies = review.recorder.tallies
    if 0 <= second < flight.seconds() and tallies[second + 1].sent != tallies[second].sent {
      tallies[second].sent
          < tallies[second + 1].sent
          <= tallies[second].taken - tallies[second].lost
        and every earlier in second - plan.mission.lock_on..=second {
          spans.covers(review.contacts, earlier) and not flight.world.loses_earth_in(earlier)
        }
    }
  }
}

// No picture is lost unless the recorder is then full, and it never holds more than the plan's
// size.
pub proof fn only_a_full_recorder_loses(plan: Plan, second: Int) {
  claim if Flight(plan) returns flight and Review(flight) returns review {
    tallies = review.recorder.tallies
    if 0 <= second < flight.seconds() {
      0 <= tallies[second + 1].aboard <= plan.mission.recorder
        and (tallies[second + 1].lost == tallies[second].lost
          or tallies[second + 1].aboard == plan.mission.recorder)
    }
  }
}
