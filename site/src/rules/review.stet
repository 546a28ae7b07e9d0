import ./attitude { rounding }
import ./clip { Clip }
import ./contact
import ./flight { Flight, Step }
import ./moon { Crater }
import ./spans { Span }
import ./sunlight

// A serious fault means that the plan can't be flown as it's drawn. The others only waste time.
pub table Fault | label: Str              | is_serious: Bool {
  glare         | "Sun in the camera"     | true
  short_gap     | "Gap too short"         | true
  lagging       | "Too fast to track"     | true
  blackout      | "Earth behind the Moon" | false
  below_horizon | "Below the horizon"     | false
  dark          | "Crater in darkness"    | false
}

// A fault that begins at `start`, and takes up some seconds of one step.
pub data Finding { fault: Fault, start: Size, seconds: Int, step: Step }

// All that the checks say about a flight.
pub data Review {
  glare: List<Span>,
  shadows: List<Span>,
  blackouts: List<Span>,
  contacts: List<Span>,
  imaging_seconds: Int = 0,
  findings: List<Finding> = [],
}

pub fn Review.new(flight: Flight) -> Review {
  // The rules are stated again here, since these spans are what the page shows and exports.
  claim every second in 0..flight.seconds() {
    spans.covers(result.glare, second)
      == (sunlight.is_blinded(flight, second) or sunlight.is_blinded(flight, second + 1))
  }

  claim every span in result.contacts {
    every second in span.start..=span.end { not flight.world.is_earth_hidden(second) }
  }

  // Every other second of a downlink is contact, once the craft has arrived, and nothing else is.
  claim every second in 0..flight.seconds() {
    spans.covers(result.contacts, second)
      == (contact.is_aimed_at_earth(flight, second)
        and not flight.world.is_earth_hidden(second)
        and not flight.world.is_earth_hidden(second + 1))
  }

  // There's no contact in a turn, or in the seconds that it takes from its clip.
  claim every turn in flight.turns {
    every second in turn.start..min(turn.start + turn.needed(), turn.clip.end) {
      not spans.covers(result.contacts, second)
    }
  }

  // So the page's totals count each of those seconds once, and no others.
  claim spans.are_in_order(result.glare) and spans.are_in_order(result.contacts)
  claim every span in result.glare { span.end <= flight.seconds() }
  claim every span in result.contacts { span.end <= flight.seconds() }

  var review = Review {
    glare: sunlight.glare(flight),
    shadows: sunlight.shadows(flight),
    blackouts: contact.blackouts(flight),
    contacts: contact.contacts(flight, contact.downlinks(flight)),
  }

  for step in flight.steps { review.check(flight, step) }
  review
}

pub fn Review.seconds_of(self, fault: Fault) -> Int {
  @findings.filter(finding => finding.fault == fault).sum(finding => finding.seconds)
}

// The findings of the step that has this span.
pub fn Review.findings_in(self, span: Span) -> List<Finding> {
  @findings.filter(finding => finding.step.span == span)
}

pub fn Fault.summary(self, seconds: Int) -> Text {
  "{@label} {if self is :short_gap { "by" } else { "for" }} {seconds} s"
}

pub fn Finding.summary(self) -> Text { @fault.summary(@seconds) }

// A short gap is found in a turn, but it's the clip that loses the time.
pub fn Finding.concerns(self, clip: Clip) -> Bool {
  match @step.activity {
    :hold => false
    :turn(turn) => @fault is :short_gap and turn.clip.id == clip.id
    :point(pointed) => pointed.id == clip.id
  }
}

fn Review.check(edit self, flight: Flight, step: Step) {
  @report(:glare, spans.within(@glare, step.span), step)
  match step.activity {
    :hold => {}
    :turn(turn) => @report(:short_gap, [turn.overrun()], step)
    :point(clip) => match clip.target {
      :earth => @report(:blackout, spans.within(@blackouts, step.span), step)
      :crater(crater) => @check_imaging(flight, step, clip, crater)
    }
  }
}

fn Review.report(edit self, fault: Fault, faulty: [Span], step: Step) {
  seconds = spans.total(faulty)
  if seconds > 0 {
    @findings.push(Finding { fault, start: faulty[0].start, seconds, step })
  }
}

fn Review.check_imaging(edit self, flight: Flight, step: Step, clip: Clip, crater: Crater) {
  var spoiled = Map<Fault, Finding>()
  for second in step.span.start..step.span.end {
    if what_spoils(flight, clip, crater, second) is some(fault) {
      spoiled.get_or_insert(fault, Finding { fault, start: second, seconds: 0, step }).seconds += 1
    } else {
      @imaging_seconds += 1
    }
  }

  @findings.append(spoiled.values())
}

fn what_spoils(flight: Flight, clip: Clip, crater: Crater, second: Int) -> Fault? {
  world = flight.world
  if not world.can_see(crater, second) { return :below_horizon }
  if flight.attitude(second).degrees_to(world.aim(clip, second)) > rounding { return :lagging }
  if not world.is_sunlit(crater) { return :dark }
  none
}
