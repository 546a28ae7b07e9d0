// The seconds from `start` up to `end`, which isn't one of them.
pub data Span { start: Size, end: Size }

pub fn Span.seconds(self) -> Int { @end - @start }
pub fn Span.has(self, second: Int) -> Bool { @start <= second < @end }

pub fn total(spans: [Span]) -> Int {
  claim every end: Int {
    if are_runs(spans, end) { result == count_covered(spans, 0, end) }
  } by {
    overlaps_add_up(spans, 0, end)
  }

  spans.sum(span => span.seconds())
}

pub fn covers(spans: [Span], second: Int) -> Bool {
  claim result == any span in spans { span.start <= second < span.end }

  spans.any(span => span.has(second))
}

// No second is in two of these spans, so their total counts none twice.
pub spec fn are_in_order(spans: [Span]) -> Bool {
  every later, span in spans {
    span.start < span.end and every earlier in 0..later { spans[earlier].end <= span.start }
  }
}

pub spec fn are_runs(spans: [Span], end: Int) -> Bool {
  are_in_order(spans) and every span in spans { span.end <= end }
}

// How many of the seconds from `start` up to `end` are covered, counted one by one.
pub spec fn count_covered(spans: [Span], start: Int, end: Int) -> Int {
  range_list(start, end).count(second => covers(spans, second))
}

// Gathers the seconds whose flags are set into runs. Each check of a flight is reported this way.
pub fn flagged(flags: [Bool]) -> List<Span> {
  claim every second in 0..flags.size { covers(result, second) == flags[second] }
  claim every span in result { span.start < span.end <= flags.size }
  claim result.sum(span => span.seconds()) == flags.count(flag => flag)
  claim are_runs(result, flags.size)

  var runs = List<Span>()
  for second, is_set in flags {
    if is_set { add_second(edit runs, second) }
  }

  runs
}

// Adds a second that comes after all of the runs.
pub fn add_second(edit runs: List<Span>, second: Size) {
  if runs.last() is some(last) and last.end == second {
    runs[runs.size - 1].end = second + 1
  } else {
    runs.push(Span { start: second, end: second + 1 })
  }
}

// The parts of `spans` that fall inside `window`.
pub fn within(spans: [Span], window: Span) -> List<Span> {
  claim every second: Int {
    covers(result, second) == (covers(spans, second) and window.has(second))
  }

  claim if are_in_order(spans) {
    total(result) == count_covered(spans, window.start, window.end)
  }

  proof if are_in_order(spans) { overlaps_add_up(spans, window.start, window.end) }
  spans
    .map(span => Span { start: max(span.start, window.start), end: min(span.end, window.end) })
    .filter(span => span.start < span.end)
}

spec fn overlap(span: Span, start: Int, end: Int) -> Int {
  max(min(span.end, end) - max(span.start, start), 0)
}

proof fn overlaps_add_up(spans: [Span], start: Int, end: Int) {
  require are_in_order(spans)
  decreases max(end - start, 0)
  claim spans.sum(span => overlap(span, start, end)) == count_covered(spans, start, end)

  if start < end {
    overlaps_add_up(spans, start, end - 1)
    one_more_second(spans, start, end - 1)
  }
}

proof fn one_more_second(spans: [Span], start: Int, second: Int) {
  require are_in_order(spans), start <= second
  claim spans.sum(span => overlap(span, start, second + 1))
    == spans.sum(span => overlap(span, start, second)) + Int(covers(spans, second))

  if spans.size > 0 { one_more_second(spans[..spans.size - 1], start, second) }
}

pub proof fn some_second_is_covered(spans: [Span], end: Int) {
  require are_runs(spans, end)
  claim (count_covered(spans, 0, end) > 0) == not spans.is_empty()
}

// Whether each of the `inner` spans lies within one of the `outer`.
pub fn includes(outer: [Span], inner: [Span]) -> Bool {
  claim if result {
    every second: Int { covers(outer, second) or not covers(inner, second) }
  }

  inner.all(part => outer.any(span => span.start <= part.start and part.end <= span.end))
}
