fn ends(marks: [Size]) -> List<(Size, Size)> { rooms(marks, 1000).map(it => (it.start, it.end)) }

test "a label has the room up to the next mark, or looks back from the end" {
  expect ends([]).is_empty()
  expect ends([100, 130, 800]) == [(100, 130), (130, 800), (800, 1000)]
  expect ends([990]) == [(0, 990)]
  expect ends([500, 990]) == [(500, 745), (745, 990)]
  expect ends([880, 900]) == [(880, 900), (900, 1000)]
}
