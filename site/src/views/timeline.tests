import test_tabs { BrowserTab, css, open_tab, role, wait }

with test_tabs

fn now(tab: BrowserTab) -> Int {
  clock.parse(tab.texts(role(:timer))[0]) else panic("it's a time")
}

test "dragging along the ruler scrubs, until the button is let go" {
  tab = open_tab("/")
  width = tab.bounding_box(css("#sheet")).width
  tab.point_at(css("#sheet"), width / 2.0, 10.0)
  tab.pointer_down()
  expect (now(tab) - 18_993 / 2).abs() <= 17  // That's one pixel.
  tab.point_at(css("#sheet"), -40.0, 10.0)
  tab.pointer_up()
  tab.point_at(css("#sheet"), 300.0, 10.0)
  expect now(tab) == 0
}

test "playback keeps to its speed, pauses, stops at the end, and starts over" {
  tab = open_tab("/")
  tab.set_frame_rate(10)
  tab.click("Play")
  wait(2s)
  tab.click("Pause")
  wait(2s)
  expect 1180 <= now(tab) <= 1200
  tab.type("Time", "18800")
  tab.click("500×")
  tab.click("Play")
  wait(1s)
  expect now(tab) == 18_993
  tab.click("Play")
  expect now(tab) < 100
}

test "zooming in keeps the playhead in view" {
  tab = open_tab("/")
  tab.type("Time", "15000")
  for _ in 0..4 { tab.click("Zoom in") }
  expect tab.is_disabled("Zoom in")
  expect tab.bounding_box(css("#playhead")).overlaps(tab.bounding_box(css("#scroller")))
}
