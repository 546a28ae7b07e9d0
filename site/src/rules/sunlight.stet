import ./flight { Flight }
import ./spans { Span }

// Whether the Sun is inside the camera's keep-out cone at an instant. Unless the mission trusts the
// Moon's shadow, that counts even when the Moon is in the way.
pub fn is_blinded(flight: Flight, second: Int) -> Bool {
  spec is_outside =
    flight.world.sun_angle(flight.attitude(second)) >= F64(flight.world.mission.keep_out)
  spec is_shielded = flight.world.mission.trusts_shadow and flight.world.is_in_shadow(second)
  claim result == not (is_outside or is_shielded)

  world = flight.world
  if world.sun_angle(flight.attitude(second)) >= F64(world.mission.keep_out) { return false }
  not (world.mission.trusts_shadow and world.is_in_shadow(second))
}

// The same for any instant of the second that starts here, since a fast turn can be in and out of
// the cone within one. The shadow only shields a second that's wholly in it.
pub fn is_exposed(flight: Flight, second: Int) -> Bool {
  spec is_outside = flight.world.closest_to_sun(
    flight.attitude(second),
    flight.attitude(second + 1),
  ) >= F64(flight.world.mission.keep_out)
  spec is_shielded = flight.world.mission.trusts_shadow
    and flight.world.is_in_shadow(second)
    and flight.world.is_in_shadow(second + 1)
  claim result == not (is_outside or is_shielded)
  claim if is_blinded(flight, second) or is_blinded(flight, second + 1) { result }

  world = flight.world
  closest = world.closest_to_sun(flight.attitude(second), flight.attitude(second + 1))
  if closest >= F64(world.mission.keep_out) { return false }
  not (world.mission.trusts_shadow
    and world.is_in_shadow(second)
    and world.is_in_shadow(second + 1))
}

// The seconds that have the Sun in the camera. This reads only the track, so it can't treat a turn
// or a hold differently from a clip.
pub fn glare(flight: Flight) -> List<Span> {
  claim every second in 0..flight.seconds() {
    spans.covers(result, second) == is_exposed(flight, second)
  }

  claim spans.are_runs(result, flight.seconds())

  // A flight that's called safe never has a sunlit camera inside the keep-out, even at its very
  // end.
  claim if result.is_empty() and flight.seconds() > 0 {
    every second, attitude in flight.track.attitudes {
      flight.world.sun_angle(attitude) >= F64(flight.world.mission.keep_out)
        or flight.world.is_in_shadow(second)
    }
  }

  spans.flagged(List.filled_by(flight.seconds(), second => is_exposed(flight, second)))
}

pub fn shadows(flight: Flight) -> List<Span> {
  spans.flagged(List.filled_by(flight.seconds(), second => flight.world.is_in_shadow(second)))
}

// The least angle between the camera and the Sun at any instant of a span, including both its ends.
pub fn closest_angle(flight: Flight, span: Span) -> F64 {
  var closest = flight.world.sun_angle(flight.attitude(span.start))
  for second in span.start..span.end {
    (from, to) = (flight.attitude(second), flight.attitude(second + 1))
    closest = min(closest, flight.world.closest_to_sun(from, to))
  }

  closest
}

// This rounds down, so that an angle just inside the keep-out never reads as being on its edge.
pub fn show_angle(degrees: F64) -> Text { ((degrees * 10.0 + 1e-9).floor() / 10.0).to_fixed(1) }
