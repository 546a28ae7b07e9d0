import test_tabs { css, open_tab }
import ../rules/clock
import ../rules/helpers { plan_of, rolled }
import ./page_helpers { block, enter, open_plan, points, saved_plan }

with test_tabs

test "a turn's figures add up" {
  tab = open_tab("/")
  tab.click(block("Turn to Earth, 0:33:20"))
  expect tab.texts(css(".figures div"))[..4]
    == ["Needs 744 s", "Gap 500 s", "Missing 244 s", "Rotation 148.8°"]
  tab.click(block("Turn to Clavius"))
  expect tab.texts(css(".figures dd"))
    == ["637 s", "4100 s", "3463 s", "127.3°", "0.20°/s", "16.1°"]
}

test "a detour that's dragged on the sky map bends the trail, and is one step to undo" {
  tab = open_tab("/")
  tab.click(block("Turn to Clavius"))
  tab.point_at(css(".sky svg"), 20.0, 20.0)
  tab.pointer_down()
  tab.point_at(css(".sky svg"), 90.0, 0.0)
  tab.pointer_up()
  expect saved_plan(tab).schedule.get(6)?.detour == Detour { sun_angle: 90, bearing: -90 }
  expect points(tab, ".trail").any(point => (point.x - 90.0).hypot(point.y) < 1.0)
  tab.click("Undo")
  expect tab.count(css(".waypoint")) == 0 and tab.is_disabled("Undo")
}

test "a detour that's moved into the Sun is caught, and can be removed" {
  tab = open_tab("/")
  tab.click(block("Turn to Tycho"))
  tab.click("Add a detour")
  expect tab.count(css(".findings li")) == 0
  enter(tab, "Detour from Sun (°)", "0")
  expect tab.has_text(css(".findings"), "Sun in the camera")
    and tab.texts(css(".figures dd"))[5] == "0.0°"
  tab.click("Remove the detour")
  expect tab.texts(css(".totals dd"))[0] == "339 s"
}

test "the keyboard can give a turn a detour when the search finds none" {
  tab = open_plan(plan_of([rolled(1, 0, 100, 0), rolled(2, 500, 600, 80)]))
  tab.press_in(block("Turn to Earth"), "enter")
  tab.press_in("Add a detour", "enter")
  expect tab.has_text(css(".toast"), "No detour was found")
  tab.press_in("Type in a detour", "enter")
  enter(tab, "Detour from Sun (°)", "70")
  enter(tab, "Around Sun (°)", "-40")
  expect saved_plan(tab).schedule.get(2)?.detour == Detour { sun_angle: 70, bearing: -40 }
}

test "the sky map changes nothing unless a turn is selected" {
  tab = open_tab("/")
  tab.click(css(".sky svg"))
  expect tab.is_disabled("Undo")
}

test "missing seconds show everywhere, whether there's one or more than the clip has" {
  set_time_limit(120s)

  // The turn starts at 100 s and needs 120 s. The second one is given up when its clip ends.
  for (clip, missing, flown) in [
    (rolled(2, 219, 600, -120), 1, "0:01:40 – 0:03:40"),
    (rolled(2, 110, 140, -120), 110, "0:01:40 – 0:02:20"),
  ] {
    tab = open_plan(plan_of([rolled(1, 0, 100, 0), clip]))
    finding = "Gap too short by {missing} s"
    expect tab.texts(css(".missing")) == ["{missing} s missing"]
    expect tab.texts(css(".totals .bad")) == ["{missing} s"]
    expect tab.texts(css(".findings .serious strong")) == [finding]
    tab.press_in("Turn to Earth, {flown}", "enter")
    expect tab.texts(css(".figures div"))[2] == "Missing {missing} s"
    expect tab.texts(css(".findings strong")) == [finding]
    tab.press_in(block("Earth, {clock.show(clip.start)}"), "enter")
    expect tab.is_visible("Length (s)") and tab.texts(css(".findings strong")) == [finding]
    tab.press_in(block("Earth, 0:00:00"), "enter")
    expect tab.count(css(".findings strong")) == 0
  }
}

test "a gap that's just long enough misses nothing" {
  tab = open_plan(plan_of([rolled(1, 0, 100, 0), rolled(2, 220, 600, -120)]))
  expect tab.count(css(".missing, .totals .bad, .findings li")) == 0
  tab.press_in(block("Turn to Earth"), "enter")
  expect tab.texts(css(".figures div"))[..3] == ["Needs 120 s", "Gap 120 s", "Spare 0 s"]
}
