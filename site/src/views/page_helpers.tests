import json
import test_tabs { BrowserTab, css, open_blank_tab }
import ../drawing/path { Point }
import ../rules/helpers { sample_with }
import ../rules/mission { Mission }
import ../rules/plan { Plan }

pub fn open_plan(plan: Plan) -> BrowserTab {
  tab = open_blank_tab()
  tab.store(:local, "plan", json.encode(plan))
  tab.visit("/")
  tab
}

pub fn open_sample(mission: Mission) -> BrowserTab { open_plan(sample_with(mission)) }

pub fn saved_plan(tab: BrowserTab) -> Plan {
  json.try_decode<Plan>(tab.stored(:local, "plan") else "") else panic("no plan is saved")
}

// The clip or the turn on the timeline whose label starts this way.
pub fn block(label: Str) -> Text { css(".pointing-lane button[aria-label^='{label}']") }

pub fn number(tab: BrowserTab, selector: Str, attribute: Str) -> F64 {
  tab.attribute(css(selector), attribute)?.to_float() else panic("that attribute isn't a number")
}

// Reads back the "x,y" pairs of a path or a polyline.
pub fn points(tab: BrowserTab, selector: Str, attribute: Str = "d") -> List<Point> {
  text = tab.attribute(css(selector), attribute) else panic("that attribute is missing")
  text.words().list().filter_map(word => {
    (x, y) = word.cut(',')
    Point { x: try x.to_float(), y: try y?.to_float() }
  })
}

pub fn middle(points: [Point]) -> Point {
  var sum = Point {}
  for point in points { sum += point }
  sum / F64(points.size)
}

pub fn enter(tab: BrowserTab, field: Str, text: Str) {
  tab.type(field, text)
  tab.press("enter")
}
