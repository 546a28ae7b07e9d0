// A point of an SVG picture, with y pointing down.
pub data Point { x: F64 = 0.0, y: F64 = 0.0 }
pub Point is vector

pub fn Point.length(self) -> F64 { @x.hypot(@y) }
pub fn Point.pair(self) -> Text { "{@x.to_fixed(1)},{@y.to_fixed(1)}" }

// This is positive if `other` is clockwise from here, as seen from the origin.
pub fn Point.cross(self, other: Point) -> F64 { @x * other.y - @y * other.x }

pub fn line(points: [Point]) -> Text {
  if points.is_empty() { "" } else { "M {points.map(point => point.pair()).join(" ")} " }
}

pub fn polygon(points: [Point]) -> Text { "{line(points)}Z " }

// Whether a polygon has a point inside it, by the even-odd rule.
pub fn encloses(corners: [Point], point: Point) -> Bool {
  var is_inside = false
  for i, corner in corners {
    (from, to) = (corner - point, corners[(i + 1) % corners.size] - point)
    if (from.y > 0.0) != (to.y > 0.0) and (from.cross(to) > 0.0) == (to.y > 0.0) {
      is_inside = not is_inside
    }
  }

  is_inside
}

pub fn circle(center: Point, radius: F64) -> Text {
  (left, right) = (center - Point { x: radius }, center + Point { x: radius })
  "M {left.pair()} A 1,1 0 0 0 {right.pair()} A 1,1 0 0 0 {left.pair()} Z "
}

// The corners of the smallest convex shape around some points, by Andrew's monotone chain.
pub fn hull(points: [Point]) -> List<Point> {
  sorted = points.sorted_by(point => (point.x, point.y))
  half_hull(sorted) + half_hull(sorted.reversed())
}

fn half_hull(sorted: [Point]) -> List<Point> {
  var chain = List<Point>()
  for point in sorted {
    while chain is [.., before, last] and (last - before).cross(point - before) <= 0.0 {
      _ = chain.pop()
    }

    chain.push(point)
  }

  _ = chain.pop()
  chain
}

test "a hull leaves out the points inside it" {
  corners: List<Point> = [Point {}, Point { x: 9.0 }, Point { y: 9.0 }]
  expect hull(corners + [Point { x: 1.0, y: 1.0 }]) == corners
}
