import ../rules/spans { Span }

// The points of a polyline across `seconds`, with one height for each column. The columns' spans
// cover every second, so a graph that shows the worst of each can't miss a brief dip or spike.
pub fn points(seconds: Size, columns: Int, height_of: fn(Span) -> F64) -> Text {
  var line = ""
  for column in 0..columns {
    span = Span { start: seconds * column / columns, end: seconds * (column + 1) / columns }
    if span.seconds() > 0 {
      line.add("{(span.start + span.end) / 2},{height_of(span).to_fixed(1)} ")
    }
  }

  line
}

expect points(10, 3, span => F64(span.seconds())) == "1,3.0 4,3.0 8,4.0 "
expect points(2, 5, span => F64(span.seconds())) == "0,1.0 1,1.0 "
