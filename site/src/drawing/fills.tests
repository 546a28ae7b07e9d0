// Reads a path's text as a browser would, to tell which points it fills by the even-odd rule.
import math { pi }
import ./path { Point }

pub fn is_filled(outline: Str, point: Point) -> Bool { Fill(outline).has(point) }

// Each closed part of a path, with its arcs broken into short lines.
pub data Fill { loops: List<List<Point>> }

pub fn Fill.new(outline: Str) -> Fill {
  words = outline.words().list()
  var loops = List<List<Point>>(), corners = List<Point>(), at = 0
  while at < words.size {
    match words[at..] {
      ["M" | "L", ..] => {}
      ["Z", ..] => loops.push(replace(edit corners, []))
      ["A", radii, "0", "0", sweep, end, ..] => {
        corners.append(arc(corners[corners.size - 1], pair(end), pair(radii).x, sweep == "1"))
        at += 5
      }
      else => corners.push(pair(words[at]))
    }

    at += 1
  }

  Fill { loops }
}

// This adds up the angle that the loops go through, as seen from the point.
pub fn Fill.has(self, point: Point) -> Bool {
  var angle = 0.0
  for corners in @loops {
    for i, corner in corners {
      angle += angle_between(corner - point, corners[(i + 1) % corners.size] - point)
    }
  }

  (angle / (2.0 * pi)).round().to_int_clamped() % 2 != 0
}

fn angle_between(a: Point, b: Point) -> F64 { a.cross(b).atan2(a.x * b.x + a.y * b.y) }

fn pair(word: Str) -> Point {
  (x, y) = word.cut(',')
  Point { x: x.to_float() else panic("no x"), y: y?.to_float() else panic("no y") }
}

// A radius that's too small to reach is stretched, which makes a half circle.
fn arc(from: Point, to: Point, radius: F64, is_clockwise: Bool) -> List<Point> {
  half = (to - from) / 2.0
  if half.length() == 0.0 { return [] }
  sign = if is_clockwise { 1.0 } else { -1.0 }
  depth = max(radius * radius - half.length() * half.length(), 0.0).sqrt()
  center = from + half + Point { x: -half.y, y: half.x } * (sign * depth / half.length())
  (spoke, swept) = (from - center, sign * 2.0 * half.length().atan2(depth))
  count = (swept.abs() * 20.0).ceil().to_int_clamped(1, 63)
  List.filled_by(count, i => {
    turned = swept * F64(i + 1) / F64(count)
    center + spoke * turned.cos() + Point { x: -spoke.y, y: spoke.x } * turned.sin()
  })
}

test "a ring is filled between its circles, and a half disc on its arc's side" {
  ring = path.circle(Point {}, 9.0) + path.circle(Point {}, 5.0)
  expect [0.0, 7.0, 10.0].map(y => is_filled(ring, Point { y })) == [false, true, false]
  upper = "M -9.0,0.0 A 9.0,9.0 0 0 1 9.0,0.0 Z "
  expect is_filled(upper, Point { y: -5.0 }) and not is_filled(upper, Point { y: 5.0 })
}
