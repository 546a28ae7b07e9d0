import test_tabs { BrowserTab, css, open_tab }
import ./page_helpers { enter, saved_plan }

with test_tabs

fn open_form() -> BrowserTab {
  tab = open_tab("/")
  tab.click("Mission")
  tab
}

test "each field sets its own part of the mission" {
  tab = open_form()
  for (field, text) in [
    ("Altitude (km)", "100"),
    ("Orbits", "3"),
    ("Inclination (°)", "45"),
    ("Ascending node (°E)", "-20"),
    ("Rate limit (°/s)", "1.25"),
    ("Sun keep-out (°)", "40"),
    ("Recorder (Mbit)", "15005"),
    ("Camera rate (Mbit/s)", "8"),
    ("Downlink rate (Mbit/s)", "9"),
    ("Lock-on (s)", "11"),
    ("Least elevation (°)", "12"),
    ("Sun longitude (°E)", "70"),
    ("Sun latitude (°N)", "-1"),
    ("Earth longitude (°E)", "7"),
    ("Earth latitude (°N)", "-6"),
  ] {
    enter(tab, field, text)
  }

  tab.click("Lift the keep-out in the Moon's shadow")
  expect tab.is_visible("117 min 47 s a lap")
  expect saved_plan(tab).mission == Mission {
    altitude: 100,
    orbits: 3,
    inclination: 45,
    node_longitude: -20,
    turn_rate: 1.25,
    keep_out: 40,
    sun_longitude: 70,
    sun_latitude: -1,
    earth_longitude: 7,
    earth_latitude: -6,
    trusts_shadow: true,
    recorder: 15_005,
    camera_rate: 8,
    downlink_rate: 9,
    lock_on: 11,
    least_elevation: 12,
  }
}

test "doubling the rate halves a turn" {
  tab = open_form()
  enter(tab, "Rate limit (°/s)", "0.4")
  expect tab.is_visible("Turn to Earth, 0:33:20 – 0:39:32") and tab.count(css(".missing")) == 0
}

test "fewer orbits hide no clip, and the playhead stays on the timeline" {
  tab = open_form()
  tab.type("Time", "18993")
  enter(tab, "Orbits", "1")
  expect tab.count(css(".clip")) == 6 and tab.texts(css(".now")) == ["5:05:00"]
}

test "a value that's out of range or blank is never used" {
  tab = open_form()
  enter(tab, "Rate limit (°/s)", "0")
  enter(tab, "Orbits", "7")
  enter(tab, "Altitude (km)", "")
  expect tab.has_text(css(".toast"), "Rate limit (°/s) has to be from 0.05 to 3.")
  expect tab.has_text(css(".toast"), "Orbits has to be from 1 to 6.") and tab.value("Orbits") == "2"
  tab.click("Details")
  expect tab.is_disabled("Undo")
}

test "the mission takes both ends of the range that each field offers" {
  set_time_limit(120s)
  tab = open_form()
  for label in tab.texts(css(".fields label:has([min])")) {
    for bound in ["max", "min"] {
      number = tab.attribute(label, bound) else panic("the field has a range")
      enter(tab, label, number)
      expect tab.value(label) == number
    }
  }

  expect saved_plan(tab).mission.earth_latitude == -90
}
