import test_tabs { BrowserTab, css, open_tab }
import ../rules/clock
import ../rules/helpers { gentle, plan_of, rolled }
import ../rules/mission { Mission }
import ./page_helpers { block, enter, open_plan, points, saved_plan }

with test_tabs

test "a turn's figures add up" {
  tab = open_tab("/")
  tab.click(block("Turn to Earth, 0:33:20"))
  expect tab.texts(css(".figures div"))[..4]
    == ["Needs 744 s", "Gap 500 s", "Missing 244 s", "Rotation 148.8°"]
  tab.click(block("Turn to Clavius"))
  expect tab.texts(css(".figures dd"))
    == ["637 s", "4100 s", "3463 s", "127.3°", "0.20°/s", "16.1°"]
}

test "a detour that's dragged on the sky map bends the trail, and is one step to undo" {
  tab = open_tab("/")
  tab.click(block("Turn to Clavius"))
  tab.point_at(css(".sky svg"), 20.0, 20.0)
  tab.pointer_down()
  tab.point_at(css(".sky svg"), 90.0, 0.0)
  tab.pointer_up()
  expect saved_plan(tab).schedule.get(6)?.detour == Detour { sun_angle: 90, bearing: -90 }
  expect points(tab, ".trail").any(point => (point.x - 90.0).hypot(point.y) < 1.0)
  tab.click("Undo")
  expect tab.count(css(".waypoint")) == 0 and tab.is_disabled("Undo")
}

test "a detour that's moved into the Sun is caught, and can be removed" {
  tab = open_tab("/")
  tab.click(block("Turn to Tycho"))
  tab.click("Add a detour")
  expect tab.count(css(".findings li")) == 0
  enter(tab, "Detour from Sun (°)", "0")
  expect tab.has_text(css(".findings"), "Sun in the camera")
    and tab.texts(css(".figures dd"))[5] == "0.0°"
  tab.click("Remove the detour")
  expect tab.texts(css(".totals dd"))[0] == "339 s"
}

test "the keyboard can give a turn a detour when the search finds none" {
  tab = open_plan(plan_of([rolled(1, 0, 100, 0), rolled(2, 500, 600, 80)]))
  tab.press_in(block("Turn to Earth"), "enter")
  tab.press_in("Add a detour", "enter")
  expect tab.has_text(css(".toast"), "No detour was found")
  tab.press_in("Type in a detour", "enter")
  enter(tab, "Detour from Sun (°)", "70")
  enter(tab, "Around Sun (°)", "-40")
  expect saved_plan(tab).schedule.get(2)?.detour == Detour { sun_angle: 70, bearing: -40 }
}

test "the sky map changes nothing unless a turn is selected" {
  tab = open_tab("/")
  tab.click(css(".sky svg"))
  expect tab.is_disabled("Undo")
}

test "missing seconds show everywhere, whether there's one or more than the clip has" {
  set_time_limit(120s)

  // The turn starts at 100 s and needs 120 s. The second one is given up when its clip ends.
  for (clip, missing, flown) in [
    (rolled(2, 219, 600, -120), 1, "0:01:40 – 0:03:40"),
    (rolled(2, 110, 140, -120), 110, "0:01:40 – 0:02:20"),
  ] {
    tab = open_plan(plan_of([rolled(1, 0, 100, 0), clip]))
    finding = "Gap too short by {missing} s"
    expect tab.texts(css(".missing")) == ["{missing} s missing"]
    expect tab.texts(css(".totals .bad")) == ["{missing} s"]
    expect tab.texts(css(".findings .serious strong")) == [finding]
    tab.press_in("Turn to Earth, {flown}", "enter")
    expect tab.texts(css(".figures div"))[2] == "Missing {missing} s"
    expect tab.texts(css(".findings strong")) == [finding]
    tab.press_in(block("Earth, {clock.show(clip.start)}"), "enter")
    expect tab.is_visible("Length (s)") and tab.texts(css(".findings strong")) == [finding]
    tab.press_in(block("Earth, 0:00:00"), "enter")
    expect tab.count(css(".findings strong")) == 0
  }
}

test "a gap that's just long enough misses nothing" {
  tab = open_plan(plan_of([rolled(1, 0, 100, 0), rolled(2, 220, 600, -120)]))
  expect tab.count(css(".missing, .totals .bad, .findings li")) == 0
  tab.press_in(block("Turn to Earth"), "enter")
  expect tab.texts(css(".figures div"))[..3] == ["Needs 120 s", "Gap 120 s", "Spare 0 s"]
}

fn make_gentle(turn: Str) -> BrowserTab {
  tab = open_tab("/")
  tab.click(block(turn))
  expect not tab.is_checked("Gentle")
  tab.click("Gentle")
  tab
}

fn gentle_block(tab: BrowserTab) -> Text? { tab.attribute(css(".turn.gentle"), "aria-label") }
fn rate(tab: BrowserTab) -> Text { tab.texts(css(".figures dd"))[4] }

test "a gentle turn has its own rate, and the figures and totals that it had" {
  tab = make_gentle("Turn to Tycho")
  expect tab.texts(css(".figures div"))[..5]
    == ["Needs 572 s", "Gap 3700 s", "Spare 3128 s", "Rotation 114.2°", "Rate 0.031°/s"]
  expect gentle_block(tab) == "Turn to Tycho, 1:05:00 – 2:06:40, gentle"
  expect tab.texts(css(".turn.gentle")) == ["114°"]
  expect tab.texts(css(".totals dd"))
    == ["339 s", "244 s", "81 min 40 s", "36 min 13 s", "36,000 of 49,000 Mbit"]
  tab.type("Time", "5750")
  expect tab.texts(css(".sky h2")) == ["Turn to Tycho"]
  expect tab.texts(css(".readouts dd"))[..2] == ["108.7°", "0.03°/s"]
}

test "the switch is one step to undo, and survives a reload" {
  tab = make_gentle("Turn to Copernicus")
  expect rate(tab) == "0.079°/s" and tab.texts(css(".totals dd"))[2] == "81 min 40 s"
  tab.press("ctrl+z")
  expect not tab.is_checked("Gentle") and rate(tab) == "0.20°/s" and tab.is_disabled("Undo")
  tab.click("Export")
  rows = tab.texts(css("dialog tbody tr"))
  expect rows[7..9] == ["Turn to Copernicus 2:23:20 2:27:57 83.0 0", "Hold 2:27:57 2:35:00 109.6 0"]
  tab.click("Close")
  tab.click("Redo")
  tab.reload()
  expect gentle_block(tab) == "Turn to Copernicus, 2:23:20 – 2:35:00, gentle"
  tab.click(block("Turn to Copernicus"))
  tab.press_in("Gentle", "space")
  expect tab.count(css(".turn.gentle")) == 0 and tab.is_visible("Play")
}

test "a gentle turn's rate follows the clip at either end" {
  tab = make_gentle("Turn to Earth, 2:55:00")
  expect gentle_block(tab) == "Turn to Earth, 2:55:00 – 3:11:40, gentle" and rate(tab) == "0.164°/s"
  tab.click(block("Earth, 3:11:40"))
  enter(tab, "Length (s)", "1100")
  enter(tab, "Start", "3:16:40")
  tab.click(css(".turn.gentle"))
  expect gentle_block(tab) == "Turn to Earth, 2:55:00 – 3:16:40, gentle" and rate(tab) == "0.126°/s"

  rolls =
    open_plan(plan_of([rolled(1, 1000, 1200, -90), gentle(rolled(2, 2200, 2400, -30))], Mission {}))
  rolls.click(css(".turn.gentle"))
  expect rate(rolls) == "0.060°/s" and rolls.texts(css(".totals dd"))[3] == "6 min 40 s"
  rolls.press_in(block("Earth, 0:16:40"), "enter")
  enter(rolls, "Length (s)", "700")
  rolls.click(css(".turn.gentle"))
  expect rate(rolls) == "0.120°/s"
}

test "a gentle turn lists its longer Sun, and stays gentle with a detour that's typed in" {
  tab = make_gentle("Turn to Clavius")
  expect rate(tab) == "0.031°/s" and tab.texts(css(".totals dd"))[0] == "2178 s"
  expect tab.texts(css(".findings strong")) == ["Sun in the camera for 2178 s"]
  tab.click("Type in a detour")
  enter(tab, "Detour from Sun (°)", "60")
  enter(tab, "Around Sun (°)", "90")
  expect gentle_block(tab) == "Turn to Clavius, 3:35:00 – 4:43:20, gentle"
  expect tab.texts(css(".figures dd"))[0] == "746 s" and rate(tab) == "0.036°/s"
  expect tab.texts(css(".totals dd"))[0] == "0 s"
}

test "the rate of a gentle detour is its faster leg's" {
  // The legs are 1° and 119°, or the reverse. The short one gets 1 s of 149, and 2 s of 190.
  (sun_angle, bearing) = each((91, 0), (151, 180))
  (gap, faster) = each((149, "1.000°/s"), (190, "0.633°/s"))
  clip = Clip { ..gentle(rolled(2, 100 + gap, 600, -120)), detour: Detour { sun_angle, bearing } }
  tab = open_plan(plan_of([rolled(1, 0, 100, 0), clip]))
  tab.press_in(block("Turn to Earth"), "enter")
  expect rate(tab) == faster
}

test "a gentle turn with a short gap goes at the limit, and misses the same seconds" {
  tab = make_gentle("Turn to Earth, 0:33:20")
  expect tab.texts(css(".figures div"))[..5]
    == ["Needs 744 s", "Gap 500 s", "Missing 244 s", "Rotation 148.8°", "Rate 0.200°/s"]
  expect gentle_block(tab) == "Turn to Earth, 0:33:20 – 0:45:44, gentle"
  expect tab.is_visible("Has no effect on a short gap.")
  tab.click("Start 244 s later")
  expect tab.is_checked("Gentle") and tab.is_visible("Spreads the turn over its gap.")
}

test "a gentle turn with no rotation has no rate" {
  tab = open_plan(plan_of([rolled(1, 0, 100, 0), gentle(rolled(2, 500, 600, 0))]))
  tab.press_in("Turn to Earth, 0:01:40 – 0:01:40, gentle", "enter")
  expect tab.texts(css(".figures dd"))[..5] == ["0 s", "400 s", "400 s", "0.0°", "0.000°/s"]
}
