// What the checks can find, and how it's worded.
import ./clip { Clip }
import ./flight { Activity, Step }
import ./turn { Turn }

// A serious fault means that the plan can't be flown as it's drawn. The others only waste time or
// pictures.
pub table Fault | label: Str              | is_serious: Bool {
  glare         | "Sun in the camera"     | true
  short_gap     | "Gap too short"         | true
  lagging       | "Too fast to track"     | true
  blackout      | "Earth behind the Moon" | false
  below_horizon | "Below the horizon"     | false
  too_low       | "Too low in the sky"    | false
  dark          | "Crater in darkness"    | false
  overflow      | "Pictures lost"         | false
  left_aboard   | "Left aboard"           | false
}

// A fault that begins at `start`. It takes up some seconds of a step, or else keeps some Mbit of
// pictures from getting home. One that's about the whole flight has no step, and is found in the
// last second.
pub data Finding { fault: Fault, start: Size, seconds: Int = 0, mbit: Int = 0, step: Step? }

pub fn Fault.summary(self, seconds: Int) -> Text {
  "{@label} {if self is :short_gap { "by" } else { "for" }} {seconds} s"
}

pub fn Finding.summary(self) -> Text {
  if @mbit > 0 { "{@fault.label}: {@mbit.with_commas()} Mbit" } else { @fault.summary(@seconds) }
}

// A short gap is found in a turn, but it's the clip that loses the time.
pub fn Finding.concerns(self, clip: Clip) -> Bool {
  step = @step else return false
  match step.activity {
    :hold => false
    :turn(turn) => @fault is :short_gap and turn.clip.id == clip.id
    :point(pointed) => pointed.id == clip.id
  }
}

pub spec fn seconds_in(findings: [Finding], fault: Fault) -> Int {
  findings.sum(finding => if finding.fault == fault { finding.seconds } else { 0 })
}

// Each short gap is listed with its own missing seconds, no other gap is, and they add up.
pub spec fn reports_short_gaps(findings: [Finding], turns: [Turn]) -> Bool {
  has_each = every turn in turns {
    turn.missing == 0 or any finding in findings { shows_missing(finding, turn) }
  }

  has_no_other = every finding in findings {
    if finding.fault is :short_gap {
      any turn in turns { shows_missing(finding, turn) }
    }
  }

  has_each and has_no_other and seconds_in(findings, :short_gap) == turns.sum(turn => turn.missing)
}

pub spec fn shows_missing(finding: Finding, turn: Turn) -> Bool {
  finding.fault is :short_gap
    and finding.seconds == turn.missing
    and finding.seconds > 0
    and finding.start == turn.clip.start
    and finding.step is some(step)
    and identical(step.activity, Activity.turn(turn))
}

pub spec fn has_fault(findings: [Finding], fault: Fault) -> Bool {
  any finding in findings { finding.fault == fault }
}

pub proof fn is_found_if_timed(findings: [Finding], fault: Fault) {
  require every finding in findings { finding.seconds > 0 }
  claim seconds_in(findings, fault) >= 0
  claim has_fault(findings, fault) == (seconds_in(findings, fault) > 0)
}
