// Finds places for labels, so that none runs into another.
import ../rules/spans { Span }

// The seconds that each label may lie over, for marks at rising times on a timeline of some length.
// A label has the room up to the next mark. The last, if it's near the end, looks back instead.
pub fn rooms(marks: [Size], seconds: Size) -> List<Span> {
  var found =
    marks.map(start => Span { start, end: marks.first_where(it => it > start) else seconds })
  last = marks.last() else return found
  halfway = if marks is [.., before, _] { (before + last) / 2 } else { 0 }
  if last * 100 > seconds * 88 and last - halfway > seconds - last {
    if marks.size > 1 { found[marks.size - 2].end = halfway }
    found[marks.size - 1] = Span { start: halfway, end: last }
  }

  found
}
