// The sample's times here were worked out separately, with rotation matrices.
import test_tabs { BrowserTab, css, open_tab, role, wait }
import ../rules/clip { Clip, Detour }
import ../rules/helpers { gentle_sample, plain, plan_of, rolled }
import ../rules/mission { Mission }
import ./page_helpers

with test_tabs

// Measures the elements that match, and gives the seconds of the sample that they lie over.
fn drawn(tab: BrowserTab, selector: Str) -> List<(F64, F64)> {
  sheet = tab.bounding_box(css("#sheet"))
  scale = 18_993.0 / sheet.width
  tab.bounding_boxes(css(selector)).map(box => {
    ((box.x - sheet.x) * scale, (box.x + box.width - sheet.x) * scale)
  })
}

fn expect_drawn(tab: BrowserTab, selector: Str, expected: [(F64, F64)]) {
  found = drawn(tab, selector)
  expect found.size == expected.size
  for i, (start, end) in expected {
    expect (found[i].0 - start).abs() < 1.0 and (found[i].1 - end).abs() < 1.0
  }
}

fn graph_of(tab: BrowserTab, lane: Str) -> List<(F64, F64)> {
  page_helpers.points(tab, "{lane} polyline", "points").map(point => (point.x, point.y))
}

test "clips, turns and bands are drawn over their own seconds" {
  tab = open_tab("/")
  expect_drawn(tab, ".clip.downlink", [(2500.0, 3900.0), (11_500.0, 12_900.0)])
  expect_drawn(tab, ".turn[aria-label*=Earth]", [(2000.0, 2744.0), (10_500.0, 11_322.0)])
  expect_drawn(tab, ".missing", [(2500.0, 2744.0)])
  expect_drawn(tab, ".blackout", [(3517.0, 6121.0), (13_013.0, 15_617.0)])
  expect_drawn(tab, ".contact", [(2744.0, 3517.0), (11_500.0, 12_900.0)])
  expect_drawn(tab, ".sun-lane .glare", [(13_086.0, 13_425.0)])
  expect_drawn(tab, ".pointing-lane .glare", [(13_086.0, 13_425.0)])
  expect tab.texts(css(".missing")) == ["244 s missing"]
}

test "the Sun graph dips into the keep-out only in the sunstruck turn" {
  dips = graph_of(open_tab("/"), ".sun-lane").filter(((_, y)) => y > 180.0 - 35.0)
  expect dips.size >= 339 / 28 and dips.all(((x, _)) => 13_070.0 < x < 13_440.0)
}

test "the rate graph is at the limit in a turn, at rest in a hold, and never over the limit" {
  points = graph_of(open_tab("/"), ".rate-lane")
  expect points.size == 700
  for (x, y) in points {
    expect y >= 0.0
    if 2000.0 < x < 2740.0 { expect y == 0.0 }
    if 4500.0 < x < 7500.0 { expect y == 100.0 }
  }
}

test "the Moon's shadow is marked opposite the Sun" {
  // The shadow lasts from 3906.5 s to 6694.7 s, and a second that starts in it is marked.
  tab = page_helpers.open_plan(plan_of([], Mission { ..plain, inclination: 0 }))
  expect tab.attribute(css(".shadow"), "data-tip") == "Moon's shadow, 1:05:07 – 1:51:35"
}

test "the graphs show a turn that's over within one of their columns" {
  // The column from 100 s to 111 s has the whole turn, which goes 6° toward the Sun and back.
  back = Clip { ..rolled(2, 500, 600, 0), detour: Detour { sun_angle: 84, bearing: 0 } }
  mission = Mission { ..plain, turn_rate: 3 }
  tab = page_helpers.open_plan(plan_of([rolled(1, 0, 103, 0), back], mission))
  expect graph_of(tab, ".sun-lane").filter(((_, y)) => y != 90.0) == [(105.0, 180.0 - 84.0)]
  expect graph_of(tab, ".rate-lane").filter(((_, y)) => y != 100.0) == [(105.0, 0.0)]
}

test "the keyboard can read a blackout's times" {
  tab = page_helpers.open_plan(plan_of([]))
  tab.press_in(css(".blackout"), "shift+tab")
  tab.press("tab")
  wait(1s)
  expect tab.texts(role(:tooltip)) == ["Behind the Moon, 0:35:39 – 1:22:08"]
}

test "the Recorder lane draws the fill, and marks the seconds that lose pictures" {
  tab = page_helpers.open_sample(Mission { recorder: 20_000 })
  expect_drawn(tab, ".loss", [(10_300.0, 10_500.0)])
  points = graph_of(tab, ".recorder-lane")
  expect points.size == 700
  for (x, y) in points {
    if x < 580.0 or 3500.0 < x < 7580.0 { expect y == 100.0 }
    if 2000.0 < x < 2770.0 { expect y == 30.0 }
    if 10_300.0 < x < 11_520.0 { expect y == 0.0 }
    if x > 18_300.0 { expect y == 35.0 }
  }
}

test "a gentle turn's block, its rate and its Sun are drawn over their own seconds" {
  tab = page_helpers.open_plan(gentle_sample(6))
  expect_drawn(tab, ".turn.gentle", [(12_900.0, 17_000.0)])
  expect_drawn(tab, ".sun-lane .glare", [(14_103.0, 16_281.0)])

  // 127.3° in 4100 s is 15.5% of the limit.
  expect graph_of(tab, ".rate-lane").all(((x, y)) => y == 84.5 or not (12_930.0 < x < 16_970.0))
  dips = graph_of(tab, ".sun-lane").filter(((_, y)) => y > 180.0 - 35.0)
  expect dips.size >= 2178 / 28 and dips.all(((x, _)) => 14_080.0 < x < 16_300.0)
}
