import test_tabs { BrowserTab, css, open_tab }
import ../drawing/fills { is_filled }
import ../rules/mission { Mission }
import ./page_helpers { number, open_sample, points }

with test_tabs

test "the readouts follow the playhead" {
  tab = open_tab("/")
  expect tab.texts(css(".sky h2, .readouts dd"))[..2] == ["Image Plato", "120.9°"]
  tab.type("Time", "12000")
  expect tab.texts(css(".sky h2, .readouts dd"))
    == ["Downlink to Earth", "66.7°", "0.00°/s", "In contact", "12,600 Mbit"]
  tab.type("Time", "13250")
  expect tab.texts(css(".sky h2, .readouts dd"))
    == ["Turn to Clavius", "16.2°", "0.20°/s", "Hidden", "0 Mbit"]
}

test "in its missing seconds, a downlink is still turning and has no contact" {
  tab = open_tab("/")
  tab.type("Time", "2743")
  expect tab.texts(css(".sky h2")) == ["Turn to Earth"] and tab.is_visible("In view")
  tab.press(".")
  expect tab.is_visible("In contact")
}

test "the map draws the camera and its trail at their angles from the Sun" {
  tab = open_tab("/")
  tab.type("Time", "13250")
  expect (number(tab, ".sky .camera", "cx").hypot(number(tab, ".sky .camera", "cy")) - 16.23).abs()
    < 0.01
  expect number(tab, ".sky .keep-out", "r") == 35.0
  angles = points(tab, ".trail").map(point => point.length())
  expect (angles[0] - 66.77).abs() < 0.1 and (angles.sorted()[0] - 16.19).abs() < 0.1
}

test "as contact is lost, the antenna is on Earth and Earth is on the Moon's edge" {
  tab = open_tab("/")
  tab.type("Time", "3517")
  for marker in [".sky .antenna", ".sky .earth circle"] {
    // Earth is 55° west of the Sun, which is to the right.
    expect (number(tab, marker, "cx") - 55.0).hypot(number(tab, marker, "cy")) < 1.0
  }

  expect points(tab, ".sky .moon").any(point => (point.x - 55.0).hypot(point.y) < 2.0)
}

fn mark(tab: BrowserTab, selector: Str) -> Point {
  Point { x: number(tab, selector, "cx"), y: number(tab, selector, "cy") }
}

test "the Moon stays shaded, and the sky clear, as its edge crosses the map's rim" {
  for (sun_longitude, seconds) in [(10, [8427, 8428, 8429]), (30, [9025, 9026, 9027])] {
    tab = open_sample(Mission { sun_longitude })
    for second in seconds {
      tab.type("Time", "{second}")
      moon = tab.attribute(css(".sky .moon"), "d") else panic("the Moon is drawn")
      expect tab.is_visible("In view")
      expect not is_filled(moon, Point {}) and not is_filled(moon, mark(tab, ".sky .earth circle"))
      if sun_longitude == 10 { expect is_filled(moon, mark(tab, ".sky .camera")) }
    }
  }
}

test "the readouts change at the very second that a turn starts or ends, or Earth sets" {
  // One turn ends at 2744 s and another starts at 12,900 s. Earth sets between 3517 s and 3518 s.
  tab = open_tab("/")
  for (second, rate, earth) in [
    (2744, "0.00°/s", "In contact"),
    (3516, "0.00°/s", "In contact"),
    (3517, "0.00°/s", "In view"),
    (3518, "0.00°/s", "Hidden"),
    (12_899, "0.00°/s", "In contact"),
    (12_900, "0.20°/s", "In view"),
  ] {
    tab.type("Time", "{second}")
    expect tab.texts(css(".readouts dd"))[1..3] == [rate, earth]
  }
}

test "scrubbing shows the amount aboard at that instant" {
  tab = open_tab("/")
  for (second, aboard) in [(0, "0"), (2774, "14,000"), (2775, "13,980"), (18_993, "13,000")] {
    tab.type("Time", "{second}")
    expect tab.texts(css(".readouts div"))[3] == "Aboard {aboard} Mbit"
  }
}
