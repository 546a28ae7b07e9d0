// Follows the pictures from the camera, through the recorder, to Earth. Amounts are in Mbit.
import ./clip { Clip }
import ./flight { Step }
import ./mission { Mission }
import ./spans { Span }

// What has become of some pictures.
pub data Tally { taken: Int = 0, lost: Int = 0, sent: Int = 0, aboard: Int = 0 }

// One crater clip's pictures. `first_loss` is the first second that lost any, and `sent_by` is the
// end of the latest second that sent any.
pub data Batch {
  clip: Clip,
  tally: Tally = Tally {},
  first_loss: Size? = none,
  sent_by: Size? = none,
}

// What the downlink with this id sent of one crater clip's pictures.
pub data Delivery { downlink: Int, source: Clip, mbit: Int }

// Pictures that don't get home: those that the clip with some id loses, or all that are left aboard.
pub type Shortfall = lost(Int) | left_aboard

// `tallies` has all of the pictures at each whole second from 0, and `batches` are oldest first.
pub type Recorder {
  pub readonly mission: Mission,
  pub readonly tallies: List<Tally>,
  pub readonly batches: List<Batch> = [],
  pub readonly deliveries: List<Delivery> = [],
}

pub fn Recorder.new(mission: Mission) -> Recorder { Recorder { mission, tallies: [Tally {}] } }
pub fn Recorder.seconds(self) -> Size { @tallies.size - 1 }
pub fn Recorder.total(self) -> Tally { @tallies[@seconds()] }
pub fn Recorder.batch_of(self, id: Int) -> Batch? { @batches.first_where(it => it.clip.id == id) }

pub fn Recorder.mbit_of(self, shortfall: Shortfall) -> Int {
  match shortfall {
    :lost(id) => @batch_of(id)?.tally.lost else 0
    :left_aboard => @total().aboard
  }
}

// What's taken, lost and sent in a span, and what's aboard at its end.
pub fn Recorder.during(self, span: Span) -> Tally {
  (before, after) = (@tallies[span.start], @tallies[span.end])
  Tally {
    taken: after.taken - before.taken,
    lost: after.lost - before.lost,
    sent: after.sent - before.sent,
    aboard: after.aboard,
  }
}

// The seconds that lose pictures.
pub fn Recorder.losses(self) -> List<Span> {
  spans.flagged(List.filled_by(@seconds(), i => @tallies[i + 1].lost > @tallies[i].lost))
}

// The most that's aboard at any instant of a span, including both its ends.
pub fn Recorder.fullest(self, span: Span) -> Int {
  var fullest = 0
  for second in span.start..=span.end { fullest = max(fullest, @tallies[second].aboard) }
  fullest
}

// When the last of what was stored was sent, if it was.
pub fn Batch.finished(self) -> Size? {
  if @tally.aboard == 0 { @sent_by } else { none }
}

// Runs a new recorder through a flight's steps, given its seconds of imaging and of contact.
pub fn Recorder.run(edit self, steps: [Step], imaging: [Span], contacts: [Span]) {
  // A stretch of contact can run on from one downlink into the next.
  var unbroken = 0
  for step in steps {
    (taking, linked) = (spans.within(imaging, step.span), spans.within(contacts, step.span))
    for second in step.span.start..step.span.end {
      unbroken = if spans.covers(linked, second) { unbroken + 1 } else { 0 }
      if spans.covers(taking, second) {
        @store(clip_of(step))
      } else if unbroken > @mission.lock_on {
        @send(clip_of(step))
      } else {
        @tallies.push(@total())
      }
    }
  }
}

fn clip_of(step: Step) -> Clip {
  :point(clip) = step.activity else panic("only a clip has imaging or contact")
  clip
}

// One second of imaging.
fn Recorder.store(edit self, clip: Clip) {
  (second, total, taken) = (@seconds(), @total(), Int(@mission.camera_rate))
  stored = min(taken, @mission.recorder - total.aboard)
  if @batches.last()?.clip.id != clip.id { @batches.push(Batch { clip }) }
  edit batch = @batches[@batches.size - 1]
  batch.tally = batch.tally.after_taking(taken, stored)
  if stored < taken and batch.first_loss is none { batch.first_loss = second }
  @tallies.push(total.after_taking(taken, stored))
}

// One second of locked-on contact, which may finish one batch and go on to the next.
fn Recorder.send(edit self, downlink: Clip) {
  (second, total) = (@seconds(), @total())
  sent = min(@mission.downlink_rate, total.aboard)
  var unsent = sent
  while unsent > 0 {
    place = next_to_send(@batches) else panic("what's aboard is in some batch")
    edit batch = @batches[place]
    mbit = min(unsent, batch.tally.aboard)
    batch.tally = batch.tally.after_sending(mbit)
    batch.sent_by = second + 1
    deliver(edit @deliveries, Delivery { downlink: downlink.id, source: batch.clip, mbit })
    unsent -= mbit
  }

  @tallies.push(total.after_sending(sent))
}

fn next_to_send(batches: [Batch]) -> Int? {
  urgent = batches.find_where(batch => batch.tally.aboard > 0 and batch.clip.is_urgent)
  if urgent is none { batches.find_where(batch => batch.tally.aboard > 0) } else { urgent }
}

// Nothing is taken during a downlink, so it never comes back to a batch that it has left.
fn deliver(edit deliveries: List<Delivery>, take delivery: Delivery) {
  if deliveries.last() is some(last)
      and last.downlink == delivery.downlink
      and last.source.id == delivery.source.id {
    deliveries[deliveries.size - 1].mbit += delivery.mbit
  } else {
    deliveries.push(delivery)
  }
}

fn Tally.after_taking(self, taken: Int, stored: Int) -> Tally {
  Tally { ..self, taken: @taken + taken, lost: @lost + taken - stored, aboard: @aboard + stored }
}

fn Tally.after_sending(self, mbit: Int) -> Tally {
  Tally { ..self, sent: @sent + mbit, aboard: @aboard - mbit }
}
