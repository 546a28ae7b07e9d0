import test_tabs { BoundingBox, BrowserTab, css, open_tab }
import ../rules/helpers { plain, plan_of, rolled }
import ../rules/mission { Mission }
import ./page_helpers { block, open_plan, open_sample, saved_plan }

with test_tabs

// Moves the pointer to a second of the sample, at the height of the clips.
fn point_at(tab: BrowserTab, second: Int) {
  tab.point_at(css("#sheet"), tab.bounding_box(css("#sheet")).width * F64(second) / 18_993.0, 78.0)
}

fn begin_drag(tab: BrowserTab, from: Int, to: Int) {
  point_at(tab, from)
  tab.pointer_down()
  point_at(tab, to)
}

fn drag(tab: BrowserTab, from: Int, to: Int) {
  begin_drag(tab, from, to)
  tab.pointer_up()
}

// A pixel is about 17 seconds.
fn expect_saved(tab: BrowserTab, id: Int, start: Int, end: Int) {
  clip = saved_plan(tab).schedule.get(id) else panic("the clip has gone")
  expect (clip.start - start).abs() <= 17 and (clip.end - end).abs() <= 17
}

test "the checks follow a drag, which is then saved as one step to undo" {
  tab = open_tab("/")
  begin_drag(tab, 3200, 3300)
  point_at(tab, 3600)
  expect tab.count(css(".missing")) == 0 and tab.is_disabled("Undo")
  tab.pointer_up()
  expect_saved(tab, 2, 2900, 4300)
  tab.click("Undo")
  expect tab.texts(css(".missing")) == ["244 s missing"] and tab.is_disabled("Undo")
  tab.click("Redo")
  tab.reload()
  expect tab.count(css(".missing")) == 0
}

test "either edge trims a clip" {
  tab = open_tab("/")
  drag(tab, 7650, 7350)
  drag(tab, 8550, 8850)
  expect_saved(tab, 3, 7300, 8900)
}

test "a clip is still held after it hops over another" {
  tab = open_tab("/")
  begin_drag(tab, 1300, 5000)
  point_at(tab, 15_000)
  tab.pointer_up()
  expect_saved(tab, 1, 14_300, 15_700)
  expect tab.texts(css(".clip strong"))
    == ["Earth", "Tycho", "Copernicus", "Earth", "Plato", "Clavius"]
}

test "a shaky click selects a clip without moving it" {
  tab = open_tab("/")
  drag(tab, 8000, 8030)
  expect tab.attribute(block("Tycho"), "aria-pressed") == "true" and tab.is_disabled("Undo")
  expect tab.value("Time") == "8100"
}

test "Escape cancels a drag, and so does an interrupted touch" {
  tab = open_tab("/")
  begin_drag(tab, 3200, 3600)
  tab.press("escape")
  point_at(tab, 3700)
  tab.pointer_up()
  tab.finger_down(block("Earth, 0:41:40"), 40.0, 20.0)
  tab.finger_move(css("#sheet"), 260.0, 78.0)
  expect tab.count(css(".missing")) == 0
  tab.cancel_touch()
  expect tab.texts(css(".missing")) == ["244 s missing"] and tab.is_disabled("Undo")
}

test "a clip that's deleted during a drag stays deleted" {
  tab = open_tab("/")
  tab.click(block("Tycho"))
  begin_drag(tab, 8000, 7000)
  tab.press("delete")
  point_at(tab, 6000)
  tab.pointer_up()
  expect tab.count(css(".clip")) == 5 and saved_plan(tab).schedule.get(3) is none
}

test "a change in another tab ends this one's drag, and can't be undone from here" {
  (one, other) = (open_tab("/"), open_tab("/"))
  drag(one, 3200, 3600)
  begin_drag(one, 8000, 7000)
  other.click(block("Tycho"))
  other.press("delete")
  one.pointer_up()
  expect one.count(css(".clip")) == 5 and one.is_disabled("Undo")
  expect_saved(other, 2, 2900, 4300)
}

test "a turn that's given up is labeled with the degrees that fit in its block" {
  tab = open_plan(plan_of([rolled(1, 0, 100, 0), rolled(2, 110, 140, -120)]))
  expect tab.texts(block("Turn to Earth, 0:01:40 – 0:02:20")) == ["40° of 120°"]
}

fn is_inside(inner: BoundingBox, outer: BoundingBox) -> Bool {
  outer.x - 0.1 <= inner.x and inner.x + inner.width <= outer.x + outer.width + 0.1
}

// The parts of some labels that can be seen. It fails if any is cut, or runs into another.
fn shown(tab: BrowserTab, labels: Str) -> List<Text> {
  (frames, sheet) = (tab.bounding_boxes(css(labels)), tab.bounding_box(css("#sheet")))
  (texts, parts) =
    (tab.texts(css("{labels} > :first-child")), tab.bounding_boxes(css("{labels} > :first-child")))
  expect parts.size == frames.size and texts.size == frames.size
  var seen = List<Text>(), boxes = List<BoundingBox>()
  for i, frame in frames {
    if parts[i].y >= frame.y + frame.height - 0.1 { continue }
    expect is_inside(parts[i], frame) and is_inside(parts[i], sheet)
    expect not boxes.any(it => it.overlaps(parts[i]))
    seen.push(texts[i])
    boxes.push(parts[i])
  }

  seen
}

test "a narrow turn or clip shows its number whole or not at all" {
  tab = open_sample(Mission { orbits: 4 })
  expect shown(tab, ".turn .whole").filter(it => it.starts_with("5")).is_empty()
  tab.click("Zoom in")
  tab.click("Zoom in")
  expect shown(tab, ".turn .whole") == ["149°", "114°", "55°", "164°", "127°"]

  narrow = open_plan(plan_of([rolled(1, 0, 125, 0), rolled(2, 500, 1500, 0)]))
  expect shown(narrow, ".clip .whole") == ["1000 s"]
}

test "crowded short gaps are all marked, and their numbers are whole or hidden" {
  starts: List<Size> = [100, 500, 600, 700, 1100, 4000, 7066]
  clips = List.filled_by(7, i => rolled(i, starts[i], starts.get(i + 1) else 7067, i % 2 * -90))
  tab = open_plan(plan_of(clips, Mission { ..plain, turn_rate: 3 }))
  expect tab.count(css(".missing")) == 6
  expect shown(tab, ".missing .whole") == ["30 s", "30 s", "30 s", "30 s"]
  sheet = tab.bounding_box(css("#sheet"))
  expect tab.bounding_boxes(css(".missing"))
    .all(it => it.width >= 2.0 and it.x + 1.9 <= sheet.x + sheet.width)
}

test "the ruler's last time and orbit aren't cut off at the end of the timeline" {
  tab = open_plan(plan_of([rolled(1, 0, 7300, 0)]))
  expect shown(tab, ".tick").last() == "1:45:00" and shown(tab, ".lap") == ["Orbit 1"]
}
