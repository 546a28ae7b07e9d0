// Finds places for labels, so that none runs into another.
import ../rules/spans { Span }
import ./path { Point }

// A name on the globe is reckoned at these sizes, in picture units, which err on the large side.
const letter_width = 7.0
const line_height = 14.0

// The seconds that each label may lie over, for marks at rising times on a timeline of some length.
// A label has the room up to the next mark. The last, if it's near the end, looks back instead.
pub fn rooms(marks: [Size], seconds: Size) -> List<Span> {
  var found =
    marks.map(start => Span { start, end: marks.first_where(it => it > start) else seconds })
  last = marks.last() else return found
  halfway = if marks is [.., before, _] { (before + last) / 2 } else { 0 }
  if last * 100 > seconds * 88 and last - halfway > seconds - last {
    if marks.size > 1 { found[marks.size - 2].end = halfway }
    found[marks.size - 1] = Span { start: halfway, end: last }
  }

  found
}

// A crater's outline on the globe, and how many letters its name has.
pub data Mark { outline: List<Point>, letters: Int }

// A name runs rightward or leftward from `anchor`, which is halfway up its letters.
pub data Place { anchor: Point, is_leftward: Bool }

data Frame { left: F64, right: F64, top: F64, bottom: F64 }

// Puts each name beside its mark, clear of the other marks and names. It goes on the right, a
// little up or down if need be, or else on the left. If all of those are taken, it has no place.
pub fn places(marks: [Mark]) -> List<Place?> {
  outlines = marks.map(mark => Frame.around(mark.outline))
  var taken = copy outlines
  var found = List<Place?>()
  for i, mark in marks {
    place = beside(outlines[i]).first_where(option => {
      not taken.any(frame => frame.overlaps(option.frame(mark.letters)))
    })

    if place is some(chosen) { taken.push(chosen.frame(mark.letters)) }
    found.push(place)
  }

  found
}

fn beside(outline: Frame) -> List<Place> {
  var options = List<Place>()
  for (x, is_leftward) in [(outline.right + 4.0, false), (outline.left - 4.0, true)] {
    for lines in [0.0, -0.5, 0.5, -1.0, 1.0, -1.5, 1.5] {
      y = (outline.top + outline.bottom) / 2.0 + lines * line_height
      options.push(Place { anchor: Point { x, y }, is_leftward })
    }
  }

  options
}

fn Place.frame(self, letters: Int) -> Frame {
  reach = Point { x: F64(letters) * letter_width * if @is_leftward { -1.0 } else { 1.0 } }
  half = Point { y: line_height / 2.0 }
  Frame.around([@anchor - half, @anchor + reach + half])
}

fn Frame.around(points: [Point]) -> Frame {
  var frame = Frame { left: points[0].x, right: points[0].x, top: points[0].y, bottom: points[0].y }
  for point in points {
    (frame.left, frame.right) = (min(frame.left, point.x), max(frame.right, point.x))
    (frame.top, frame.bottom) = (min(frame.top, point.y), max(frame.bottom, point.y))
  }

  frame
}

fn Frame.overlaps(self, other: Frame) -> Bool {
  @left < other.right and other.left < @right and @top < other.bottom and other.top < @bottom
}
