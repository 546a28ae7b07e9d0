// The pointing sequence, as it's previewed and exported.
import csv
import fields
import ./attitude { Attitude }
import ./contact
import ./findings { Fault }
import ./flight { Flight, start_of }
import ./recorder { Tally }
import ./review { Review }
import ./spans { Span }
import ./sunlight

pub data Entry {
  start: Size,
  end: Size,
  action: Text,
  closest_to_sun: Text,
  contact_seconds: Int,
  findings: Text,
  taken_mbit: Int,
  lost_mbit: Int,
  sent_mbit: Int,
  aboard_mbit: Int,
}

pub Entry is fields.Fields

pub fn entries(flight: Flight) -> List<Entry> {
  // The entries follow one another from 0 to the end, so each second is in just one of them.
  claim end_of(result) == flight.seconds()
  claim every place, entry in result { end_of(result[..place]) == entry.start < entry.end }
  claim every entry in result { agrees_with(entry, Review(flight)) }
  claim every entry in result { has_own_amounts(entry, Review(flight).recorder.tallies) }

  review = Review(flight)
  var listed = List<Entry>()
  for place, step in flight.steps {
    invariant end_of(listed) == start_of(flight.steps, place)

    // A detour is written as two entries, so that each turn in the file is about a single axis.
    first_leg = if step.activity is :turn(turn) { turn.seconds_to_detour() } else { 0 }
    corner = min(step.span.start + first_leg, step.span.end)
    if step.span.start < corner {
      listed.push(Entry(flight, review, Span { ..step.span, end: corner }, "Turn to detour"))
    }

    if corner < step.span.end {
      listed.push(Entry(flight, review, Span { ..step.span, start: corner }, step.title()))
    }
  }

  listed
}

spec fn end_of(entries: [Entry]) -> Int { entries.last()?.end else 0 }

// An entry has just its own seconds of contact, and lists any seconds of Sun first.
spec fn agrees_with(entry: Entry, review: Review) -> Bool {
  sun_seconds = spans.count_covered(review.glare, entry.start, entry.end)
  entry.contact_seconds == spans.count_covered(review.contacts, entry.start, entry.end)
    and (sun_seconds == 0 or entry.findings.starts_with("Sun in the camera for {sun_seconds} s"))
}

// An entry has what's taken, lost and sent in its own seconds, and what's aboard at its end.
spec fn has_own_amounts(entry: Entry, tallies: [Tally]) -> Bool {
  entry.start < tallies.size
    and entry.end < tallies.size
    and entry.taken_mbit == tallies[entry.end].taken - tallies[entry.start].taken
    and entry.lost_mbit == tallies[entry.end].lost - tallies[entry.start].lost
    and entry.sent_mbit == tallies[entry.end].sent - tallies[entry.start].sent
    and entry.aboard_mbit == tallies[entry.end].aboard
}

fn Entry.new(flight: Flight, review: Review, span: Span, take action: Text) -> Entry {
  proved require spans.are_in_order(review.glare), spans.are_in_order(review.contacts)
  claim result.start == span.start and result.end == span.end and agrees_with(result, review)
  claim has_own_amounts(result, review.recorder.tallies)

  // Each leg of a detour lists its own seconds of Sun. Any other finding is listed where it begins,
  // with no commas in its number, so that the cell needs no quotes.
  sun_seconds = spans.total(spans.within(review.glare, span))
  var findings = review.findings
    .filter(finding => finding.fault is not :glare and span.has(finding.start))
    .map(finding => finding.summary().replace(",", ""))
  if sun_seconds > 0 { findings.insert(0, Fault.glare.summary(sun_seconds)) }
  pictures = review.recorder.during(span)
  Entry {
    start: span.start,
    end: span.end,
    action,
    closest_to_sun: sunlight.show_angle(sunlight.closest_angle(flight, span)),
    contact_seconds: spans.total(spans.within(review.contacts, span)),
    findings: findings.join("; "),
    taken_mbit: pictures.taken,
    lost_mbit: pictures.lost,
    sent_mbit: pictures.sent,
    aboard_mbit: pictures.aboard,
  }
}

pub fn steps_csv(flight: Flight) -> Text {
  attitudes = steady_attitudes(flight)
  var file = csv.Writer.for_programs(',')
  file.write_row([
    "start_s", "end_s", "action", "closest_to_sun_deg", "contact_s", "findings",
    "start_qw", "start_qx", "start_qy", "start_qz", "end_qw", "end_qx", "end_qy", "end_qz",
    "taken_mbit", "lost_mbit", "sent_mbit", "aboard_mbit",
  ])
  for entry in entries(flight) {
    cells: List<Text> = [
      "{entry.start}",
      "{entry.end}",
      entry.action,
      entry.closest_to_sun,
      "{entry.contact_seconds}",
      entry.findings,
    ]

    ends = quaternion(attitudes[entry.start]) + quaternion(attitudes[entry.end])
    amounts = [entry.taken_mbit, entry.lost_mbit, entry.sent_mbit, entry.aboard_mbit]
    file.write_row(cells + ends + amounts.map(mbit => "{mbit}"))
  }

  file.take_text()
}

// A row of the file of every second. Its flags are for the second that starts there. No second
// starts at the last row, so that has no contact, and its Sun flag is for its own instant.
data Reading {
  second: Int,
  sun_angle: F64,
  is_sun_in_camera: Bool,
  is_contact: Bool,
  aboard_mbit: Int,
}

fn readings(flight: Flight) -> List<Reading> {
  claim result.size == flight.seconds() + 1
  claim every second, reading in result {
    reading.second == second
      and identical(reading.sun_angle, flight.world.sun_angle(flight.attitude(second)))
  }

  claim every second, reading in result {
    reading.is_sun_in_camera
      == if second < flight.seconds() {
        sunlight.is_exposed(flight, second)
      } else {
        sunlight.is_blinded(flight, second)
      }
  }

  claim every second, reading in result {
    reading.is_contact
      == (contact.is_aimed_at_earth(flight, second) and not flight.world.loses_earth_in(second))
  }

  // No row has contact if Earth is hidden there, or at the next row.
  claim every second, reading in result {
    if reading.is_contact {
      not flight.world.is_earth_hidden(second) and not flight.world.is_earth_hidden(second + 1)
    }
  }

  claim every second, reading in result {
    reading.aboard_mbit == Review(flight).recorder.tallies[second].aboard
  }

  review = Review(flight)
  List.filled_by(flight.seconds() + 1, second => Reading {
    second,
    sun_angle: flight.world.sun_angle(flight.attitude(second)),
    is_sun_in_camera: if second < flight.seconds() {
      spans.covers(review.glare, second)
    } else {
      sunlight.is_blinded(flight, second)
    },
    is_contact: spans.covers(review.contacts, second),
    aboard_mbit: review.recorder.tallies[second].aboard,
  })
}

pub fn attitudes_csv(flight: Flight) -> Text {
  attitudes = steady_attitudes(flight)
  var file = csv.Writer.for_programs(',')
  file.write_row([
    "time_s", "sun_angle_deg", "sun_in_camera", "contact", "qw", "qx", "qy", "qz", "aboard_mbit",
  ])
  for reading in readings(flight) {
    cells: List<Text> = [
      "{reading.second}",
      reading.sun_angle.to_fixed(3),
      "{reading.is_sun_in_camera}",
      "{reading.is_contact}",
    ]

    file.write_row(cells + quaternion(attitudes[reading.second]) + ["{reading.aboard_mbit}"])
  }

  file.take_text()
}

// The quaternions' signs are kept steady, so that a tool that interpolates goes the way round that
// was checked. For a half turn, nothing else says which way that is.
fn steady_attitudes(flight: Flight) -> List<Attitude> {
  claim result.size == flight.track.attitudes.size
  claim every second, it in flight.track.attitudes {
    opposite = Attitude { w: it.w * -1.0, x: it.x * -1.0, y: it.y * -1.0, z: it.z * -1.0 }
    identical(result[second], it) or identical(result[second], opposite)
  }

  var steady = List<Attitude>()
  for attitude in flight.track.attitudes {
    steady.push(attitude.on_side_of(steady.last() else attitude))
  }

  steady
}

fn quaternion(attitude: Attitude) -> List<Text> {
  [attitude.w, attitude.x, attitude.y, attitude.z].map(part => part.to_fixed(9))
}
