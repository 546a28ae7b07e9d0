import test_tabs { BrowserTab, css }
import ../drawing/path { Point }

pub fn number(tab: BrowserTab, selector: Str, attribute: Str) -> F64 {
  tab.attribute(css(selector), attribute)?.to_float() else panic("that attribute isn't a number")
}

// Reads back the "x,y" pairs of a path or a polyline.
pub fn points(tab: BrowserTab, selector: Str, attribute: Str = "d") -> List<Point> {
  text = tab.attribute(css(selector), attribute) else panic("that attribute is missing")
  text.words().list().filter_map(word => {
    (x, y) = word.cut(',')
    Point { x: try x.to_float(), y: try y?.to_float() }
  })
}

pub fn middle(points: [Point]) -> Point {
  var sum = Point {}
  for point in points { sum += point }
  sum / F64(points.size)
}
