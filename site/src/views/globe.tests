import test_tabs { BrowserTab, css, open_tab }
import ../drawing/fills { is_filled }
import ../rules/helpers { imaging, plain, plan_of, rolled }
import ../rules/mission { Mission }
import ./page_helpers { middle, open_plan, open_sample, points }

with test_tabs

fn footprint(tab: BrowserTab) -> Point { middle(points(tab, ".cone.camera .mouth")) }

test "the camera's cone stays on its crater as the craft flies over, from either vantage" {
  tab = open_tab("/")
  for vantage in ["Whole orbit", "Ride along"] {
    tab.click(vantage)
    for second in ["1100", "1400", "1700"] {
      tab.type("Time", second)
      expect (footprint(tab) - middle(points(tab, ".target.plato"))).length() < 3.0
    }
  }
}

test "in a downlink, the antenna's cone points at Earth's side of the picture" {
  tab = open_tab("/")
  tab.type("Time", "11600")
  offset = middle(points(tab, ".cone.antenna .mouth")) - points(tab, ".sunbeam")[0]

  // From 14° north and 36° east, Earth lies sin 36° to the left and sin 14° × cos 36° down.
  expect offset.x < 0.0 and (offset.y / offset.x + 0.1957 / 0.5878).abs() < 0.01
}

test "the keep-out cone turns red just while the Sun is inside it" {
  tab = open_tab("/")
  for (second, is_red) in [(13_086, false), (13_087, true), (13_424, true), (13_425, false)] {
    tab.type("Time", "{second}")
    expect (tab.count(css(".craft.blinded")) > 0) == is_red
  }
}

test "dragging swings the view, and its button puts it back" {
  tab = open_tab("/")
  before = footprint(tab)
  tab.point_at(css(".globe > svg"), 0.0, 0.0)
  tab.pointer_down()
  tab.point_at(css(".globe > svg"), 80.0, 0.0)
  tab.pointer_up()
  expect footprint(tab).x > before.x + 20.0
  tab.click("Whole orbit")
  expect footprint(tab) == before
}

test "the keep-out cone is drawn at its real angle" {
  tab = open_tab("/")
  tab.type("Time", "13250")
  mouth = points(tab, ".ghostly .keep-out .mouth")
  widest = mouth.map(point => (point - middle(mouth)).length()).sorted()[mouth.size - 1]

  // Its sides are 58.5 long, and sin 35° is 0.5736.
  expect (widest - 58.5 * 0.5736).abs() < 0.2
}

test "night falls on the side away from the Sun, which is to the right" {
  // An arc's radii are written as a pair too, which would be a point off the disc.
  night = points(open_tab("/"), ".night").filter(point => point.length() < 150.0)
  expect middle(night).x < 0.0
}

test "with the Sun at right angles to the view, or nearly, the right half is lit and the left dark" {
  set_time_limit(120s)
  tab = open_sample(Mission { sun_latitude: 0, sun_longitude: each(125, 126, 127) })
  night = tab.attribute(css(".night"), "d") else panic("the night is drawn")
  for y in [-100.0, 0.0, 100.0] {
    expect is_filled(night, Point { x: -70.0, y }) and not is_filled(night, Point { x: 70.0, y })
  }
}

test "the craft is drawn turning at its limit, and doesn't hurry for a short gap" {
  set_time_limit(120s)

  // From 100 s the camera rolls from the north toward the west, at 1° a second until 220 s. The
  // orbit is high, so that the ground doesn't cut into the cone.
  clips = [rolled(1, 0, 100, 0), rolled(2, 150, 600, -120)]
  tab = open_plan(plan_of(clips, Mission { ..plain, altitude: 1000 }))
  for (second, degrees) in [(100, 0.0), (130, 30.0), (150, 50.0), (210, 110.0), (230, 120.0)] {
    tab.type("Time", "{second}")
    offset = middle(points(tab, ".keep-out .mouth")) - points(tab, ".sunbeam")[0]

    // The cone's axis is 58.5 × cos 30° long, and it's seen from 14° north and 36° east.
    (west, north) = (degrees.to_radians().sin() * 50.66, degrees.to_radians().cos() * 50.66)
    expect (offset - Point { x: -0.809 * west, y: -0.1422 * west - 0.9703 * north }).length() < 0.2
  }
}

test "the keys swing and zoom the view too, and leave the timeline's zoom alone" {
  tab = open_tab("/")
  before = footprint(tab)
  tab.press_in(css(".globe > svg"), "+")
  expect footprint(tab).length() > before.length() + 10.0 and tab.is_disabled("Zoom out")
  tab.press("-")
  expect (footprint(tab) - before).length() < 0.2
  tab.press("left")
  expect footprint(tab).x > before.x + 10.0
  tab.press("right")
  tab.press("up")
  expect footprint(tab).y > before.y + 10.0
}

fn open_craters(craters: [Crater]) -> BrowserTab {
  open_plan(
    plan_of(List.filled_by(craters.size, i => imaging(i, craters[i], i * 300, i * 300 + 9)))
  )
}

fn expect_names_apart(tab: BrowserTab) {
  (names, rims) = (tab.bounding_boxes(css(".crater-name")), tab.bounding_boxes(css(".target")))
  for i, name in names {
    expect not names[..i].any(it => it.overlaps(name)) and not rims.any(it => it.overlaps(name))
  }
}

test "Gassendi's name keeps clear of Ptolemaeus" {
  tab = open_craters([:gassendi, :ptolemaeus])
  expect tab.texts(css(".crater-name")) == ["Gassendi", "Ptolemaeus"]
  expect_names_apart(tab)
}

test "with every crater in the plan, no name runs into another as the view swings" {
  set_time_limit(120s)
  tab = open_craters(Crater.all)
  expect tab.count(css(".crater-name")) == tab.count(css(".target"))
  for key in ["left", "left", "up", "-", "-", "right", "down", "down"] {
    expect_names_apart(tab)
    tab.press_in(css(".globe > svg"), key)
  }
}
