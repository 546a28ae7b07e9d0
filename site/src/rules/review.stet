import ./attitude { degrees_between, rounding }
import ./clip { Clip }
import ./contact
import ./flight { Activity, Flight, Step, missing_in, start_of }
import ./moon { Crater }
import ./recorder { Batch, Recorder }
import ./spans { Span }
import ./sunlight
import ./turn { Turn }
import ./world { World }

// A serious fault means that the plan can't be flown as it's drawn. The others only waste time or
// pictures.
pub table Fault | label: Str              | is_serious: Bool {
  glare         | "Sun in the camera"     | true
  short_gap     | "Gap too short"         | true
  lagging       | "Too fast to track"     | true
  blackout      | "Earth behind the Moon" | false
  below_horizon | "Below the horizon"     | false
  too_low       | "Too low in the sky"    | false
  dark          | "Crater in darkness"    | false
  overflow      | "Pictures lost"         | false
  left_aboard   | "Left aboard"           | false
}

// A fault that begins at `start`, in one step. It takes up some seconds of that step, or else keeps
// some Mbit of pictures from getting home. What's left aboard is found in the flight's last second.
pub data Finding { fault: Fault, start: Size, seconds: Int = 0, mbit: Int = 0, step: Step }

// All that the checks say about a flight.
pub data Review {
  glare: List<Span>,
  shadows: List<Span>,
  blackouts: List<Span>,
  contacts: List<Span>,
  imaging: List<Span> = [],
  recorder: Recorder,
  findings: List<Finding> = [],
}

pub fn Review.new(flight: Flight) -> Review {
  // The rules are stated again here, since these spans are what the page shows and exports.
  claim every second in 0..flight.seconds() {
    spans.covers(result.glare, second) == sunlight.is_exposed(flight, second)
  }

  claim every span in result.contacts {
    every second in span.start..=span.end { not flight.world.is_earth_hidden(second) }
  }

  claim every second in 0..flight.seconds() {
    spans.covers(result.blackouts, second) == flight.world.loses_earth_in(second)
  }

  // A second is contact just when a downlink has arrived, and Earth is in view for all of it.
  claim every second in 0..flight.seconds() {
    spans.covers(result.contacts, second)
      == (contact.is_aimed_at_earth(flight, second) and not flight.world.loses_earth_in(second))
  }

  // There's no contact in a turn, or in the seconds that it takes from its clip.
  claim every turn in flight.turns {
    every second in turn.start..min(turn.start + turn.seconds(), turn.clip.end) {
      not spans.covers(result.contacts, second)
    }
  }

  // These spans are in order and on the timeline, so the page's totals count each second once.
  claim spans.are_runs(result.glare, flight.seconds())
  claim spans.are_runs(result.contacts, flight.seconds())

  // The findings add up to all the seconds of Sun, and to all of the turns' missing seconds.
  claim seconds_in(result.findings, :glare)
    == spans.count_covered(result.glare, 0, flight.seconds())
  claim seconds_in(result.findings, :short_gap) == flight.turns.sum(turn => turn.missing)

  // Each short gap is listed with its own missing seconds, and no other gap is.
  claim every turn in flight.turns {
    turn.missing == 0 or any finding in result.findings { shows_missing(finding, turn) }
  }

  claim every finding in result.findings {
    if finding.fault is :short_gap {
      any turn in flight.turns { shows_missing(finding, turn) }
    }
  }

  // Export warns just when there's Sun in the camera, a short gap or a crater that's too fast.
  claim result.has_serious_fault()
    == (not result.glare.is_empty()
      or flight.turns.any(turn => turn.missing > 0)
      or any step in flight.steps { lags_in(flight, step) })

  // The recorder goes through every second, by the mission's settings and these very spans.
  claim result.recorder.mission == flight.world.mission
  claim result.recorder.seconds() == flight.seconds()
  claim result.recorder.has_followed(result.imaging, result.contacts)
  claim reports_pictures(result.findings, result.recorder)

  // A second is imaging just when its crater is tracked, sunlit and high enough for all of it.
  claim every second: Int {
    spans.covers(result.imaging, second)
      == any step in flight.steps { images_in(flight, step, second) }
  }

  claim spans.are_runs(result.imaging, flight.seconds())

  var review = Review {
    glare: sunlight.glare(flight),
    shadows: sunlight.shadows(flight),
    blackouts: contact.blackouts(flight),
    contacts: contact.contacts(flight, contact.downlinks(flight)),
    recorder: Recorder(flight.world.mission),
  }

  for place, step in flight.steps {
    invariant seconds_in(review.findings, :glare)
      == spans.count_covered(review.glare, 0, start_of(flight.steps, place))
    invariant seconds_in(review.findings, :short_gap) == flight.steps[..place].sum(missing_in)
    invariant every done in flight.steps[..place] {
      if done.activity is :turn(turn) and turn.missing > 0 {
        any finding in review.findings { shows_missing(finding, turn) }
      }
    }

    invariant has_fault(review.findings, :lagging)
      == any done in flight.steps[..place] { lags_in(flight, done) }

    invariant every finding in review.findings {
      if finding.fault is :short_gap {
        any turn in flight.turns { shows_missing(finding, turn) }
      }
    }

    invariant spans.are_runs(review.imaging, start_of(flight.steps, place))
    invariant every second: Int {
      spans.covers(review.imaging, second)
        == any done in flight.steps[..place] { images_in(flight, done, second) }
    }

    proof range_list_join(0, step.span.start, step.span.end)
    review.check(flight, step)
  }

  proof is_found_if_timed(review.findings, :glare)
  proof spans.some_second_is_covered(review.glare, flight.seconds())
  review.recorder.run(flight.steps, review.imaging, review.contacts)
  review.findings.append(picture_findings(flight, review.recorder))
  review
}

// Each clip's loss is listed with its amount, and so is all that's left aboard.
spec fn reports_pictures(findings: [Finding], recorder: Recorder) -> Bool {
  aboard = recorder.tallies[recorder.tallies.size - 1].aboard
  (every batch in recorder.batches { reports_loss(findings, batch) })
    and (aboard == 0
      or any finding in findings { finding.fault is :left_aboard and finding.mbit == aboard })
}

spec fn reports_loss(findings: [Finding], batch: Batch) -> Bool {
  batch.tally.lost == 0 or any finding in findings {
    finding.fault is :overflow
      and finding.mbit == batch.tally.lost
      and batch.first_loss == finding.start
  }
}

fn picture_findings(flight: Flight, recorder: Recorder) -> List<Finding> {
  claim every finding in result {
    finding.fault is :overflow | :left_aboard and finding.mbit > 0
  }

  claim reports_pictures(result, recorder)

  var findings = List<Finding>()
  for place, batch in recorder.batches {
    invariant every done in recorder.batches[..place] { reports_loss(findings, done) }

    start = batch.first_loss else continue
    findings.push(Finding {
      fault: :overflow,
      start,
      mbit: batch.tally.lost,
      step: flight.step_at(start),
    })
  }

  (mbit, start) = (recorder.total().aboard, flight.seconds() - 1)
  if mbit > 0 {
    findings.push(Finding { fault: :left_aboard, start, mbit, step: flight.step_at(start) })
  }

  findings
}

proof fn is_found_if_timed(findings: [Finding], fault: Fault) {
  require every finding in findings { finding.seconds > 0 }
  claim seconds_in(findings, fault) >= 0
  claim has_fault(findings, fault) == (seconds_in(findings, fault) > 0)
}

pub spec fn seconds_in(findings: [Finding], fault: Fault) -> Int {
  findings.sum(finding => if finding.fault == fault { finding.seconds } else { 0 })
}

spec fn shows_missing(finding: Finding, turn: Turn) -> Bool {
  finding.fault is :short_gap
    and finding.seconds == turn.missing
    and finding.seconds > 0
    and finding.start == turn.clip.start
    and identical(finding.step.activity, Activity.turn(turn))
}

spec fn has_fault(findings: [Finding], fault: Fault) -> Bool {
  any finding in findings { finding.fault == fault }
}

// Whether a step is off the attitude that its crater asks for, as any of its seconds begins or
// ends.
spec fn lags_in(flight: Flight, step: Step) -> Bool {
  step.activity is :point(clip)
    and clip.target is :crater(_)
    and any second in step.span.start..step.span.end { lags_during(flight, clip, second) }
}

spec fn images_in(flight: Flight, step: Step, second: Int) -> Bool {
  step.span.start <= second < step.span.end
    and step.activity is :point(clip)
    and clip.target is :crater(crater)
    and is_pictured(flight, clip, crater, second)
}

spec fn is_pictured(flight: Flight, clip: Clip, crater: Crater, second: Int) -> Bool {
  flight.world.elevation_in(crater, second) > F64(flight.world.mission.least_elevation)
    and flight.world.is_sunlit(crater)
    and not lags_during(flight, clip, second)
}

spec fn lags_during(flight: Flight, clip: Clip, second: Int) -> Bool {
  is_off_target(flight, clip, second) or is_off_target(flight, clip, second + 1)
}

spec fn is_off_target(flight: Flight, clip: Clip, second: Int) -> Bool {
  0 <= second < flight.track.attitudes.size
    and degrees_between(flight.track.attitudes[second], flight.world.aim(clip, second)) > 1e-6
}

pub fn Review.has_serious_fault(self) -> Bool {
  claim result
    == (has_fault(@findings, :glare)
      or has_fault(@findings, :short_gap)
      or has_fault(@findings, :lagging))

  @findings.any(finding => finding.fault.is_serious)
}

pub fn Review.seconds_of(self, fault: Fault) -> Int {
  claim result == seconds_in(@findings, fault)

  @findings.filter(finding => finding.fault == fault).sum(finding => finding.seconds)
}

// The findings of the step that has this span.
pub fn Review.findings_in(self, span: Span) -> List<Finding> {
  @findings.filter(finding => finding.step.span == span and finding.fault is not :left_aboard)
}

pub fn Fault.summary(self, seconds: Int) -> Text {
  "{@label} {if self is :short_gap { "by" } else { "for" }} {seconds} s"
}

pub fn Finding.summary(self) -> Text {
  if @mbit > 0 { "{@fault.label}: {@mbit.with_commas()} Mbit" } else { @fault.summary(@seconds) }
}

// A short gap is found in a turn, but it's the clip that loses the time.
pub fn Finding.concerns(self, clip: Clip) -> Bool {
  match @step.activity {
    :hold => false
    :turn(turn) => @fault is :short_gap and turn.clip.id == clip.id
    :point(pointed) => @fault is not :left_aboard and pointed.id == clip.id
  }
}

fn Review.check(edit self, flight: Flight, step: Step) {
  proved require spans.are_in_order(@glare), spans.are_runs(@imaging, step.span.start)
  proved require step.span.start < step.span.end
  claim spans.are_runs(@imaging, step.span.end)
  claim every second: Int {
    spans.covers(@imaging, second)
      == (spans.covers(old @imaging, second) or images_in(flight, step, second))
  }

  claim seconds_in(@findings, :glare)
    == seconds_in(old @findings, :glare)
      + spans.count_covered(@glare, step.span.start, step.span.end)
  claim seconds_in(@findings, :short_gap)
    == seconds_in(old @findings, :short_gap) + missing_in(step)
  claim adds_to(@findings, old @findings)
  claim every finding in @findings[old @findings.size..] { finding.seconds > 0 }
  claim has_fault(@findings, :lagging)
    == (has_fault(old @findings, :lagging) or lags_in(flight, step))
  claim if step.activity is :turn(turn) and turn.missing > 0 {
    any finding in @findings { shows_missing(finding, turn) }
  }

  claim every finding in @findings[old @findings.size..] {
    if finding.fault is :short_gap {
      step.activity is :turn(turn) and shows_missing(finding, turn)
    }
  }

  @report(:glare, spans.within(@glare, step.span), step)
  match step.activity {
    :hold => {}
    :turn(turn) => @report(:short_gap, [turn.overrun()], step)
    :point(clip) => match clip.target {
      :earth => @report(:blackout, spans.within(@blackouts, step.span), step)
      :crater(crater) => @check_imaging(flight, step, clip, crater)
    }
  }
}

spec fn adds_to(findings: [Finding], earlier: [Finding]) -> Bool {
  findings.size >= earlier.size
    and every place, finding in earlier { identical(findings[place], finding) }
}

fn Review.report(edit self, fault: Fault, faulty: [Span], step: Step) {
  seconds = spans.total(faulty)
  if seconds > 0 {
    @findings.push(Finding { fault, start: faulty[0].start, seconds, step })
  }
}

fn Review.check_imaging(edit self, flight: Flight, step: Step, clip: Clip, crater: Crater) {
  proved require spans.are_runs(@imaging, step.span.start), step.span.start < step.span.end
  claim spans.are_runs(@imaging, step.span.end)
  claim every second: Int {
    spans.covers(@imaging, second)
      == (spans.covers(old @imaging, second)
        or (step.span.has(second) and is_pictured(flight, clip, crater, second)))
  }

  claim adds_to(@findings, old @findings)
  claim seconds_in(@findings, :glare) == seconds_in(old @findings, :glare)
  claim seconds_in(@findings, :short_gap) == seconds_in(old @findings, :short_gap)
  claim every finding in @findings[old @findings.size..] {
    finding.fault is :below_horizon | :too_low | :lagging | :dark and finding.seconds > 0
  }

  claim has_fault(@findings, :lagging)
    == (has_fault(old @findings, :lagging)
      or any second in step.span.start..step.span.end { lags_during(flight, clip, second) })

  var spoiled = Map<Fault, Finding>()
  for second in step.span.start..step.span.end {
    invariant every fault, finding in spoiled {
      finding.fault == fault
        and fault is :below_horizon | :too_low | :lagging | :dark
        and finding.seconds > 0
    }

    invariant spoiled.has(:lagging)
      == any done in step.span.start..second { lags_during(flight, clip, done) }

    invariant spans.are_runs(@imaging, second)
    invariant every done: Int {
      spans.covers(@imaging, done)
        == (spans.covers(old @imaging, done)
          or (step.span.start <= done < second and is_pictured(flight, clip, crater, done)))
    }

    // A clip that the craft can't follow is a serious fault, whether or not there's anything to
    // see.
    is_lagging = is_behind(flight, clip, second) or is_behind(flight, clip, second + 1)
    if is_lagging { add_second(edit spoiled, :lagging, second, step) }
    if what_hides(flight.world, crater, second) is some(fault) {
      add_second(edit spoiled, fault, second, step)
    } else if not is_lagging {
      spans.add_second(edit @imaging, second)
    }
  }

  @findings.append(spoiled.values())
}

fn add_second(edit spoiled: Map<Fault, Finding>, fault: Fault, second: Size, step: Step) {
  spoiled.get_or_insert(fault, Finding { fault, start: second, step }).seconds += 1
}

fn is_behind(flight: Flight, clip: Clip, second: Int) -> Bool {
  claim result == is_off_target(flight, clip, second)

  flight.attitude(second).degrees_to(flight.world.aim(clip, second)) > rounding
}

fn what_hides(world: World, crater: Crater, second: Int) -> Fault? {
  claim result is none | some(:below_horizon | :too_low | :dark)

  if not world.can_see(crater, second) {
    return if world.elevation_in(crater, second) > 0.0 { :too_low } else { :below_horizon }
  }

  if world.is_sunlit(crater) { none } else { :dark }
}
