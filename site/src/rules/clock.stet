import ./spans { Span }

// A time since the start of the plan, such as 1:05:09.
pub fn show(second: Int) -> Text {
  "{second / 3600}:{(second / 60 % 60).zero_pad(2)}:{(second % 60).zero_pad(2)}"
}

pub fn show_span(span: Span) -> Text { "{show(span.start)} – {show(span.end)}" }

// A length of time, such as "12 min 5 s".
pub fn show_length(seconds: Int) -> Text {
  match (seconds / 60, seconds % 60) {
    (0, rest) => "{rest} s"
    (minutes, 0) => "{minutes} min"
    (minutes, rest) => "{minutes} min {rest} s"
  }
}

// All three parts are required, since 1:30 could mean 90 minutes or 90 seconds.
pub fn parse(text: Str) -> Int? {
  parts = text.trim().split(':').list().map(part => part.parse_digits(10))
  [some(hours), some(minutes), some(seconds)] = parts else return none
  if hours > 99 or minutes > 59 or seconds > 59 { return none }
  hours * 3600 + minutes * 60 + seconds
}
