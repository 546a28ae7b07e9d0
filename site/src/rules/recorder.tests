import ./helpers { imaging, plan_of, plato, review_of, rolled, sample_with }
import ./plan { Plan }
import ./sample

fn recorder_of(plan: Plan) -> Recorder { review_of(plan).recorder }

fn Recorder.sent_lines(self) -> List<Text> {
  @deliveries.map(it => "{it.downlink}: {it.mbit} of {it.source.target.label()}")
}

test "the sample gets all but Clavius home" {
  recorder = recorder_of(sample.plan())
  expect recorder.total() == Tally { taken: 49_000, lost: 0, sent: 36_000, aboard: 13_000 }
  expect [2000, 2774, 2775, 3474, 10_500].map(second => recorder.tallies[second].aboard)
    == [14_000, 14_000, 13_980, 0, 22_000]
  expect recorder.batches.map(batch => batch.finished()) == [3474, 12_030, 12_630, none]
  expect recorder.batch_of(6)?.tally == Tally { taken: 13_000, aboard: 13_000 }
}

test "a second that only partly fits stores that part" {
  recorder = recorder_of(sample_with(Mission { recorder: 15_005 }))
  copernicus = recorder.batch_of(4) else panic("Copernicus is imaged")
  expect copernicus.tally == Tally { taken: 12_000, lost: 6995, sent: 5005 }
  expect copernicus.first_loss == 9800 and copernicus.finished() == 12_281
  expect recorder.during(Span { start: 9800, end: 9801 })
    == Tally { taken: 10, lost: 5, aboard: 15_005 }
}

test "the oldest pictures go first, unless others are urgent" {
  plan = sample_with(Mission { downlink_rate: 10 })
  expect recorder_of(plan).sent_lines()
    == ["2: 7430 of Plato", "5: 6570 of Plato", "5: 7130 of Tycho"]
  expect recorder_of(plan).total().aboard == 27_870

  marked = plan.with_clip(Clip { ..plan.schedule.clips[3], is_urgent: true })
  urgent = recorder_of(marked else panic("the clip hasn't moved"))
  expect urgent.sent_lines() == ["2: 7430 of Plato", "5: 12000 of Copernicus", "5: 1700 of Plato"]
  expect urgent.batch_of(4)?.finished() == 12_730
}

test "the link locks on again after Earth has been behind the Moon" {
  plan = plan_of([plato, rolled(2, 3000, 7000, -90)], Mission { downlink_rate: 5 })
  review = review_of(plan)
  expect spans.total(review.contacts) == 1396
  expect review.recorder.total() == Tally { taken: 14_000, sent: 6680, aboard: 7320 }
}

test "two downlinks lock on once if their contact is unbroken" {
  (start, roll, missing, sent) =
    each((3200, -90, 0, 4000), (3201, -90, 0, 3380), (3200, -88, 10, 3200))
  clips = [plato, rolled(2, 3000, 3200, -90), rolled(3, start, 3400, roll)]
  review = review_of(plan_of(clips, Mission {}))
  expect review.recorder.sent_lines() == ["2: 3400 of Plato", "3: {sent} of Plato"]
  expect review.seconds_of(:short_gap) == missing
}

test "seconds that are too low take nothing" {
  recorder = recorder_of(sample_with(Mission { least_elevation: 30 }))
  expect recorder.batches.map(batch => batch.tally.taken) == [9070, 6210, 8590, 8140]
}

test "a second with the Sun in the camera is still recorded" {
  // As Plato rises, the camera looks toward the low Sun beyond it.
  mission = Mission { sun_latitude: 60, sun_longitude: 165, keep_out: 90 }
  review = review_of(plan_of([plato], mission))
  expect spans.covers(review.glare, 600) and review.recorder.total().taken == 14_000
}

// A slow model, from the ticket's words. It keeps every Mbit by itself, as its clip's place.
data Model {
  aboard: List<Int> = [],
  taken: List<Int> = [],
  lost: List<Int> = [],
  sent: List<Int> = [],
}

fn Model.tally(self, is_counted: fn(Int) -> Bool) -> Tally {
  Tally {
    taken: @taken.count(is_counted),
    lost: @lost.count(is_counted),
    sent: @sent.count(is_counted),
    aboard: @aboard.count(is_counted),
  }
}

type Kind = crater | urgent | earth
type Rate = Int where 1 <= it <= 60
type Wait = Int where 0 <= it <= 3

// A short clip. Its seconds are all imaging or contact, but for one that may be spoiled.
data Stint { kind: Kind, gap: Bool, length: Wait, spoiled: Wait? }
type Stints = List<Stint> where it.size <= 12

test "the recorder agrees with a slow model at every second" (
  stints: Stints,
  camera_rate: Rate,
  downlink_rate: Rate,
  lock_on: Wait,
) {
  set_time_limit(120s)

  // Each second has the place of the clip that works in it, if one does.
  var steps = List<Step>(), seconds = List<Int?>()
  for id, stint in stints {
    if stint.gap {
      steps.push(Step {
        span: Span { start: seconds.size, end: seconds.size + 1 },
        activity: :hold,
      })

      seconds.push(none)
    }

    (start, end) = (seconds.size, seconds.size + 1 + stint.length * 2)
    clip = if stint.kind is :earth {
      rolled(id, start, end, 0)
    } else {
      imaging(id, :plato, start, end)
    }

    marked = Clip { ..clip, is_urgent: stint.kind is :urgent }
    steps.push(Step { span: clip.span(), activity: :point(marked) })
    for i in 0..end - start {
      seconds.push(if stint.spoiled == i { none } else { id })
    }
  }

  is_contact = seconds.map(it => it is some(id) and stints[id].kind is :earth)
  is_imaging = seconds.map(it => it is some(id) and stints[id].kind is not :earth)
  var recorder = Recorder(Mission { recorder: 100, camera_rate, downlink_rate, lock_on })
  recorder.run(steps, spans.flagged(is_imaging), spans.flagged(is_contact))

  var model = Model {}, first_loss = Map<Int, Int>(), sent_by = Map<Int, Int>()
  var delivered = Map<(Int, Int), Int>()
  for second, worker in seconds {
    expect recorder.tallies[second] == model.tally(_ => true)
    id = worker else continue
    if is_imaging[second] {
      for _ in 0..camera_rate {
        model.taken.push(id)
        if model.aboard.size < 100 {
          model.aboard.push(id)
        } else {
          model.lost.push(id)
          _ = first_loss.get_or_insert(id, second)
        }
      }
    } else if second >= lock_on and is_contact[second - lock_on..second].all(it => it) {
      for _ in 0..min(downlink_rate, model.aboard.size) {
        source =
          model.aboard.remove(model.aboard.find_where(it => stints[it].kind is :urgent) else 0)
        model.sent.push(source)
        sent_by[source] = second + 1
        delivered.get_or_insert((id, source), 0) += 1
      }
    }
  }

  expect recorder.seconds() == seconds.size and recorder.total() == model.tally(_ => true)
  expect recorder.deliveries.map(it => ((it.downlink, it.source.id), it.mbit))
    == delivered.map((pair, mbit) => (pair, mbit))
  for id in 0..stints.size {
    batch = recorder.batch_of(id)
    expect (batch?.tally else Tally {}) == model.tally(it => it == id)
    expect (batch?.first_loss else -1) == (first_loss.get(id) else -1)
    expect (batch?.finished() else -1)
      == if model.aboard.has(id) { -1 } else { sent_by.get(id) else -1 }
  }
}
