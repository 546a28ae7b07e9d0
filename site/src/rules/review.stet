import ./contact
import ./findings {
  Fault, Finding, has_fault, is_found_if_timed, reports_short_gaps, seconds_in, shows_missing,
}
import ./flight { Flight, Step, missing_in, start_of }
import ./imaging { check_crater, images_in, lags_in }
import ./recorder { Recorder }
import ./shortfalls { picture_findings, reports_pictures }
import ./spans { Span }
import ./sunlight

// All that the checks say about a flight.
pub data Review {
  glare: List<Span>,
  shadows: List<Span>,
  blackouts: List<Span>,
  contacts: List<Span>,
  imaging: List<Span> = [],
  recorder: Recorder,
  findings: List<Finding> = [],
}

pub fn Review.new(flight: Flight) -> Review {
  // The rules are stated again here, since these spans are what the page shows and exports.
  claim is_glare_of(flight, result.glare)
  claim is_contact_of(flight, result.contacts, result.blackouts)
  claim is_imaging_of(flight, result.imaging)
  claim result.has_recorded(flight)

  // The findings have all the seconds of Sun, each short gap, and all that doesn't get home.
  claim seconds_in(result.findings, :glare)
    == spans.count_covered(result.glare, 0, flight.seconds())
  claim reports_short_gaps(result.findings, flight.turns)
  claim reports_pictures(result.findings, result.recorder)

  // Export warns just when there's Sun in the camera, a short gap or a crater that's too fast.
  claim result.has_serious_fault()
    == (not result.glare.is_empty()
      or flight.turns.any(turn => turn.missing > 0)
      or any step in flight.steps { lags_in(flight, step) })

  var review = Review {
    glare: sunlight.glare(flight),
    shadows: sunlight.shadows(flight),
    blackouts: contact.blackouts(flight),
    contacts: contact.contacts(flight, contact.downlinks(flight)),
    recorder: Recorder(flight.world.mission),
  }

  for place, step in flight.steps {
    invariant seconds_in(review.findings, :glare)
      == spans.count_covered(review.glare, 0, start_of(flight.steps, place))
    invariant seconds_in(review.findings, :short_gap) == flight.steps[..place].sum(missing_in)
    invariant every done in flight.steps[..place] {
      if done.activity is :turn(turn) and turn.missing > 0 {
        any finding in review.findings { shows_missing(finding, turn) }
      }
    }

    invariant has_fault(review.findings, :lagging)
      == any done in flight.steps[..place] { lags_in(flight, done) }

    invariant every finding in review.findings {
      if finding.fault is :short_gap {
        any turn in flight.turns { shows_missing(finding, turn) }
      }
    }

    invariant spans.are_runs(review.imaging, start_of(flight.steps, place))
    invariant every second: Int {
      spans.covers(review.imaging, second)
        == any done in flight.steps[..place] { images_in(flight, done, second) }
    }

    proof range_list_join(0, step.span.start, step.span.end)
    review.check(flight, step)
  }

  proof is_found_if_timed(review.findings, :glare)
  proof spans.some_second_is_covered(review.glare, flight.seconds())
  review.recorder.run(flight.steps, review.imaging, review.contacts)
  review.findings.append(picture_findings(flight, review.recorder))
  review
}

// Here and below, the spans are runs on the timeline, so the page's totals count each second once.
spec fn is_glare_of(flight: Flight, glare: [Span]) -> Bool {
  spans.are_runs(glare, flight.seconds()) and every second in 0..flight.seconds() {
    spans.covers(glare, second) == sunlight.is_exposed(flight, second)
  }
}

spec fn is_contact_of(flight: Flight, contacts: [Span], blackouts: [Span]) -> Bool {
  // A second is contact just when a downlink has arrived, and Earth is in view for all of it.
  is_exact = every second in 0..flight.seconds() {
    spans.covers(blackouts, second) == flight.world.loses_earth_in(second)
      and spans.covers(contacts, second)
        == (contact.is_aimed_at_earth(flight, second) and not flight.world.loses_earth_in(second))
  }

  is_never_hidden = every span in contacts {
    every second in span.start..=span.end { not flight.world.is_earth_hidden(second) }
  }

  // There's no contact in a turn, or in the seconds that it takes from its clip.
  is_never_in_a_turn = every turn in flight.turns {
    every second in turn.start..min(turn.start + turn.seconds(), turn.clip.end) {
      not spans.covers(contacts, second)
    }
  }

  spans.are_runs(contacts, flight.seconds()) and is_exact and is_never_hidden and is_never_in_a_turn
}

// A second is imaging just when its crater is tracked, sunlit and high enough for all of it.
spec fn is_imaging_of(flight: Flight, pictured: [Span]) -> Bool {
  spans.are_runs(pictured, flight.seconds()) and every second: Int {
    spans.covers(pictured, second) == any step in flight.steps { images_in(flight, step, second) }
  }
}

// The recorder goes through every second, by the mission's settings and the review's own spans.
spec fn Review.has_recorded(self, flight: Flight) -> Bool {
  @recorder.mission == flight.world.mission
    and @recorder.seconds() == flight.seconds()
    and @recorder.has_followed(@imaging, @contacts)
}

pub fn Review.has_serious_fault(self) -> Bool {
  claim result
    == (has_fault(@findings, :glare)
      or has_fault(@findings, :short_gap)
      or has_fault(@findings, :lagging))

  @findings.any(finding => finding.fault.is_serious)
}

pub fn Review.seconds_of(self, fault: Fault) -> Int {
  claim result == seconds_in(@findings, fault)

  @findings.filter(finding => finding.fault == fault).sum(finding => finding.seconds)
}

// The findings of the step that has this span.
pub fn Review.findings_in(self, span: Span) -> List<Finding> {
  @findings.filter(finding => finding.step?.span == span)
}

fn Review.check(edit self, flight: Flight, step: Step) {
  proved require spans.are_in_order(@glare), spans.are_runs(@imaging, step.span.start)
  proved require step.span.start < step.span.end
  claim spans.are_runs(@imaging, step.span.end)
  claim every second: Int {
    spans.covers(@imaging, second)
      == (spans.covers(old @imaging, second) or images_in(flight, step, second))
  }

  claim seconds_in(@findings, :glare)
    == seconds_in(old @findings, :glare)
      + spans.count_covered(@glare, step.span.start, step.span.end)
  claim seconds_in(@findings, :short_gap)
    == seconds_in(old @findings, :short_gap) + missing_in(step)
  claim adds_to(@findings, old @findings)
  claim every finding in @findings[old @findings.size..] { finding.seconds > 0 }
  claim has_fault(@findings, :lagging)
    == (has_fault(old @findings, :lagging) or lags_in(flight, step))
  claim if step.activity is :turn(turn) and turn.missing > 0 {
    any finding in @findings { shows_missing(finding, turn) }
  }

  claim every finding in @findings[old @findings.size..] {
    if finding.fault is :short_gap {
      step.activity is :turn(turn) and shows_missing(finding, turn)
    }
  }

  @report(:glare, spans.within(@glare, step.span), step)
  match step.activity {
    :hold => {}
    :turn(turn) => @report(:short_gap, [turn.overrun()], step)
    :point(clip) => match clip.target {
      :earth => @report(:blackout, spans.within(@blackouts, step.span), step)
      :crater(crater) => @findings.append(check_crater(flight, step, clip, crater, edit @imaging))
    }
  }
}

spec fn adds_to(findings: [Finding], earlier: [Finding]) -> Bool {
  findings.size >= earlier.size
    and every place, finding in earlier { identical(findings[place], finding) }
}

fn Review.report(edit self, fault: Fault, faulty: [Span], step: Step) {
  seconds = spans.total(faulty)
  if seconds > 0 {
    @findings.push(Finding { fault, start: faulty[0].start, seconds, step })
  }
}
