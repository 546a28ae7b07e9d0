test "runs are joined, and those at either end are kept" {
  runs = flagged([true, true, false, true])
  expect runs == [Span { start: 0, end: 2 }, Span { start: 3, end: 4 }]
  expect total(runs) == 3
  expect flagged([]).is_empty()
}

test "a window cuts the spans that cross it, and drops those that only touch it" {
  runs = [Span { start: 0, end: 5 }, Span { start: 8, end: 12 }]
  expect within(runs, Span { start: 3, end: 8 }) == [Span { start: 3, end: 5 }]
}
