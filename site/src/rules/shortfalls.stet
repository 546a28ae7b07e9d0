// The findings of pictures that don't get home.
import ./findings { Finding }
import ./flight { Flight }
import ./recorder { Batch, Recorder }

pub fn picture_findings(flight: Flight, recorder: Recorder) -> List<Finding> {
  claim every finding in result {
    finding.fault is :overflow | :left_aboard and finding.mbit > 0
  }

  claim reports_pictures(result, recorder)

  var findings = List<Finding>()
  for batch in recorder.batches {
    start = batch.first_loss else continue
    findings.push(Finding {
      fault: :overflow,
      start,
      mbit: batch.tally.lost,
      step: flight.step_at(start),
    })
  }

  (mbit, start) = (recorder.total().aboard, flight.seconds() - 1)
  if mbit > 0 {
    findings.push(Finding { fault: :left_aboard, start, mbit, step: none })
  }

  findings
}

// Each clip's loss is listed with its amount, and so is all that's left aboard.
pub spec fn reports_pictures(findings: [Finding], recorder: Recorder) -> Bool {
  aboard = recorder.tallies[recorder.tallies.size - 1].aboard
  (every batch in recorder.batches { reports_loss(findings, batch) })
    and (aboard == 0
      or any finding in findings { finding.fault is :left_aboard and finding.mbit == aboard })
}

spec fn reports_loss(findings: [Finding], batch: Batch) -> Bool {
  batch.tally.lost == 0 or any finding in findings {
    finding.fault is :overflow
      and finding.mbit == batch.tally.lost
      and batch.first_loss == finding.start
  }
}
