// Follows the pictures from the camera, through the recorder, to Earth. Amounts are in Mbit.
import ./clip { Clip }
import ./flight { Step, start_of }
import ./mission { Mission }
import ./spans { Span }

// What has become of some pictures.
pub data Tally { taken: Int = 0, lost: Int = 0, sent: Int = 0, aboard: Int = 0 }

pub spec fn Tally.is_balanced(self) -> Bool {
  @taken == @lost + @sent + @aboard and @lost >= 0 and @sent >= 0 and @aboard >= 0
}

// One crater clip's pictures. `first_loss` is the first second that lost any, and `sent_by` is the
// end of the latest second that sent any.
pub data Batch {
  clip: Clip,
  tally: Tally = Tally {},
  first_loss: Size? = none,
  sent_by: Size? = none,
}

// What the downlink with this id sent of one crater clip's pictures.
pub data Delivery { downlink: Int, source: Clip, mbit: Int }

// Pictures that don't get home: those that the clip with some id loses, or all that are left
// aboard.
pub type Shortfall = lost(Int) | left_aboard

// `tallies` has all of the pictures at each whole second from 0, and `batches` are oldest first.
pub type Recorder {
  pub readonly mission: Mission,
  pub readonly tallies: List<Tally>,
  pub readonly batches: List<Batch> = [],
  pub readonly deliveries: List<Delivery> = [],
}
  claim @tallies.size >= 1 and @tallies[0] == Tally {}
  // At every second, what's been taken is what's lost, sent and aboard, and what's aboard fits.
  claim every tally in @tallies { tally.is_balanced() and tally.aboard <= @mission.recorder }
  // A recorder moves on by one second at a time, so this holds of each clip at every second too.
  claim every batch in @batches {
    batch.tally.is_balanced() and (batch.first_loss is none) == (batch.tally.lost == 0)
  }
  // The clips' amounts add up to the whole, and so do the downlinks'.
  claim @batches.sum(batch => batch.tally.taken) == @tallies[@tallies.size - 1].taken
  claim @batches.sum(batch => batch.tally.lost) == @tallies[@tallies.size - 1].lost
  claim @batches.sum(batch => batch.tally.sent) == @tallies[@tallies.size - 1].sent
  claim @batches.sum(batch => batch.tally.aboard) == @tallies[@tallies.size - 1].aboard
  claim @deliveries.sum(delivery => delivery.mbit) == @tallies[@tallies.size - 1].sent

pub fn Recorder.new(mission: Mission) -> Recorder { Recorder { mission, tallies: [Tally {}] } }
pub fn Recorder.seconds(self) -> Size { @tallies.size - 1 }
pub fn Recorder.total(self) -> Tally { @tallies[@seconds()] }
pub fn Recorder.batch_of(self, id: Int) -> Batch? { @batches.first_where(it => it.clip.id == id) }

pub fn Recorder.mbit_of(self, shortfall: Shortfall) -> Int {
  match shortfall {
    :lost(id) => @batch_of(id)?.tally.lost else 0
    :left_aboard => @total().aboard
  }
}

// What's taken, lost and sent in a span, and what's aboard at its end.
pub fn Recorder.during(self, span: Span) -> Tally {
  (before, after) = (@tallies[span.start], @tallies[span.end])
  Tally {
    taken: after.taken - before.taken,
    lost: after.lost - before.lost,
    sent: after.sent - before.sent,
    aboard: after.aboard,
  }
}

// The seconds that lose pictures.
pub fn Recorder.losses(self) -> List<Span> {
  spans.flagged(List.filled_by(@seconds(), i => @tallies[i + 1].lost > @tallies[i].lost))
}

// The most that's aboard at any instant of a span, including both its ends.
pub fn Recorder.fullest(self, span: Span) -> Int {
  var fullest = 0
  for second in span.start..=span.end { fullest = max(fullest, @tallies[second].aboard) }
  fullest
}

// When the last of what was stored was sent, if it was.
pub fn Batch.finished(self) -> Size? {
  if @tally.aboard == 0 { @sent_by } else { none }
}

// A second is locked on if it's contact, and so were all of the lock-on seconds before it.
pub spec fn is_locked_on(mission: Mission, contacts: [Span], second: Int) -> Bool {
  every earlier in second - mission.lock_on..=second { spans.covers(contacts, earlier) }
}

// What one second does. Imaging takes the camera rate and loses just what doesn't fit, and a link
// that's locked on sends up to its rate of what was already aboard.
pub spec fn follows(
  before: Tally,
  after: Tally,
  mission: Mission,
  is_imaging: Bool,
  is_sending: Bool,
) -> Bool {
  taken = if is_imaging { mission.camera_rate } else { 0 }
  after.taken == before.taken + taken
    and after.lost == before.lost + max(before.aboard + taken - mission.recorder, 0)
    and after.sent
      == before.sent + if is_sending { min(mission.downlink_rate, before.aboard) } else { 0 }
}

pub spec fn Recorder.has_followed(self, imaging: [Span], contacts: [Span]) -> Bool {
  every second in 0..@tallies.size - 1 {
    is_imaging = spans.covers(imaging, second)
    is_sending = not is_imaging and is_locked_on(@mission, contacts, second)
    follows(@tallies[second], @tallies[second + 1], @mission, is_imaging, is_sending)
  }
}

// What has been recorded of the past is never changed, and nor is the mission.
spec fn Recorder.is_a_second_after(self, earlier: Recorder) -> Bool {
  @mission == earlier.mission
    and @tallies.size == earlier.tallies.size + 1
    and every second, tally in earlier.tallies { @tallies[second] == tally }
}

// Runs a new recorder through a flight's steps, given its seconds of imaging and of contact.
pub fn Recorder.run(edit self, steps: [Step], imaging: [Span], contacts: [Span]) {
  proved require @seconds() == 0
  proved require every place, step in steps {
    start_of(steps, place) == step.span.start < step.span.end
  }

  claim @mission == old @mission and @seconds() == start_of(steps, steps.size)
  claim @has_followed(imaging, contacts)

  // A stretch of contact can run on from one downlink into the next.
  var unbroken = 0
  for place, step in steps {
    invariant @seconds() == start_of(steps, place)
    invariant @mission == old @mission and @has_followed(imaging, contacts)
    invariant is_stretch(contacts, @seconds() - unbroken, @seconds())

    (taking, linked) = (spans.within(imaging, step.span), spans.within(contacts, step.span))
    for second in step.span.start..step.span.end {
      invariant @seconds() == second
      invariant @mission == old @mission and @has_followed(imaging, contacts)
      invariant is_stretch(contacts, @seconds() - unbroken, @seconds())

      unbroken = if spans.covers(linked, second) { unbroken + 1 } else { 0 }
      if spans.covers(taking, second) {
        @store(clip_of(step))
      } else if unbroken > @mission.lock_on {
        @send(clip_of(step))
      } else {
        @tallies.push(@total())
      }
    }
  }
}

// Whether there's been contact from `start` up to `now`, and wasn't just before.
spec fn is_stretch(contacts: [Span], start: Int, now: Int) -> Bool {
  start <= now
    and not spans.covers(contacts, start - 1)
    and every second in start..now { spans.covers(contacts, second) }
}

fn clip_of(step: Step) -> Clip {
  :point(clip) = step.activity else panic("only a clip has imaging or contact")
  clip
}

// One second of imaging.
fn Recorder.store(edit self, clip: Clip) {
  claim @is_a_second_after(old self) and follows(old @total(), @total(), @mission, true, false)

  // The pictures go to this clip, and no other's are overwritten.
  claim @batches.last()?.clip.id == clip.id and @batches.size >= old @batches.size
  claim every place, batch in old @batches { batch.clip.id == clip.id or @batches[place] == batch }

  (second, total, taken) = (@seconds(), @total(), Int(@mission.camera_rate))
  stored = min(taken, @mission.recorder - total.aboard)
  if @batches.last()?.clip.id != clip.id { @batches.push(Batch { clip }) }
  edit batch = @batches[@batches.size - 1]
  batch.tally = batch.tally.after_taking(taken, stored)
  if stored < taken and batch.first_loss is none { batch.first_loss = second }
  @tallies.push(total.after_taking(taken, stored))
}

// One second of locked-on contact, which may finish one batch and go on to the next.
fn Recorder.send(edit self, downlink: Clip) {
  claim @is_a_second_after(old self) and follows(old @total(), @total(), @mission, false, true)
  claim is_sent_in_order(old @batches, @batches)

  (second, total) = (@seconds(), @total())
  sent = min(@mission.downlink_rate, total.aboard)
  var unsent = sent
  while unsent > 0 {
    invariant @batches.sum(batch => batch.tally.sent) == total.sent + sent - unsent
    invariant @batches.sum(batch => batch.tally.aboard) == total.aboard - sent + unsent
    invariant @deliveries.sum(delivery => delivery.mbit) == total.sent + sent - unsent

    place = next_to_send(@batches) else panic("what's aboard is in some batch")
    edit batch = @batches[place]
    mbit = min(unsent, batch.tally.aboard)
    batch.tally = batch.tally.after_sending(mbit)
    batch.sent_by = second + 1
    deliver(edit @deliveries, Delivery { downlink: downlink.id, source: batch.clip, mbit })
    unsent -= mbit
  }

  @tallies.push(total.after_sending(sent))
}

// A batch sends only if nothing is left in any that's more urgent, or as urgent and older.
spec fn is_sent_in_order(before: [Batch], after: [Batch]) -> Bool {
  after.size == before.size and every place, batch in after {
    batch.clip == before[place].clip
      and (batch.tally == before[place].tally or every at, other in after {
        is_ahead = if other.clip.is_urgent == batch.clip.is_urgent {
          at < place
        } else {
          other.clip.is_urgent
        }

        not is_ahead or other.tally.aboard == 0
      })
  }
}

fn next_to_send(batches: [Batch]) -> Int? {
  urgent = batches.find_where(batch => batch.tally.aboard > 0 and batch.clip.is_urgent)
  if urgent is none { batches.find_where(batch => batch.tally.aboard > 0) } else { urgent }
}

// Nothing is taken during a downlink, so it never comes back to a batch that it has left.
fn deliver(edit deliveries: List<Delivery>, take delivery: Delivery) {
  if deliveries.last() is some(last)
      and last.downlink == delivery.downlink
      and last.source.id == delivery.source.id {
    deliveries[deliveries.size - 1].mbit += delivery.mbit
  } else {
    deliveries.push(delivery)
  }
}

fn Tally.after_taking(self, taken: Int, stored: Int) -> Tally {
  Tally { ..self, taken: @taken + taken, lost: @lost + taken - stored, aboard: @aboard + stored }
}

fn Tally.after_sending(self, mbit: Int) -> Tally {
  Tally { ..self, sent: @sent + mbit, aboard: @aboard - mbit }
}
