// The seconds from `start` up to `end`, which isn't one of them.
pub data Span { start: Size, end: Size }

pub fn Span.seconds(self) -> Int { @end - @start }
pub fn Span.has(self, second: Int) -> Bool { @start <= second < @end }
pub fn covers(spans: [Span], second: Int) -> Bool { spans.any(span => span.has(second)) }
pub fn total(spans: [Span]) -> Int { spans.sum(span => span.seconds()) }

// Gathers the seconds whose flags are set into runs. Each check of a flight is reported this way.
pub fn flagged(flags: [Bool]) -> List<Span> {
  claim every second in 0..flags.size { covers(result, second) == flags[second] }
  claim every span in result { span.start < span.end <= flags.size }
  claim result.sum(span => span.seconds()) == flags.count(flag => flag)

  var runs = List<Span>()
  for second, is_set in flags {
    if not is_set { continue }
    if runs.last() is some(last) and last.end == second {
      runs[runs.size - 1].end = second + 1
    } else {
      runs.push(Span { start: second, end: second + 1 })
    }
  }

  runs
}

// The parts of `spans` that fall inside `window`.
pub fn within(spans: [Span], window: Span) -> List<Span> {
  claim every second: Int {
    covers(result, second) == (covers(spans, second) and window.has(second))
  }

  spans
    .map(span => Span { start: max(span.start, window.start), end: min(span.end, window.end) })
    .filter(span => span.start < span.end)
}
