import ./flight { Flight }
import ./spans { Span }

// The seconds that have Earth behind the Moon at any instant.
pub fn blackouts(flight: Flight) -> List<Span> {
  claim every second in 0..flight.seconds() {
    spans.covers(result, second) == flight.world.loses_earth_in(second)
  }

  spans.flagged(List.filled_by(flight.seconds(), second => flight.world.loses_earth_in(second)))
}

pub spec fn is_aimed_at_earth(flight: Flight, second: Int) -> Bool {
  any step in flight.steps {
    step.span.start <= second < step.span.end
      and step.activity is :point(clip)
      and clip.target is :earth
  }
}

// The parts of Earth clips in which the antenna has arrived, which leaves out any missing seconds.
pub fn downlinks(flight: Flight) -> List<Span> {
  claim every second: Int {
    spans.covers(result, second) == is_aimed_at_earth(flight, second)
  }

  flight.steps
    .filter(step => step.activity is :point(clip) and clip.target is :earth)
    .map(step => step.span)
}

// The seconds of `aimed` that count as contact.
pub fn contacts(flight: Flight, aimed: [Span]) -> List<Span> {
  claim every second in 0..flight.seconds() {
    spans.covers(result, second)
      == (spans.covers(aimed, second) and not flight.world.loses_earth_in(second))
  }

  claim spans.are_runs(result, flight.seconds())

  // Earth is in view from the first instant of each contact to its last.
  claim every contact in result {
    every second in contact.start..=contact.end { not flight.world.is_earth_hidden(second) }
  }

  hidden = blackouts(flight)
  spans.flagged(List.filled_by(flight.seconds(), second => {
    spans.covers(aimed, second) and not spans.covers(hidden, second)
  }))
}
