import test_tabs { BrowserTab, css, open_tab }
import ../rules/helpers { downlink, plan_of, rolled }
import ../rules/mission { Mission }
import ./page_helpers { block, open_plan, open_sample, saved_plan }

with test_tabs

fn add_crater(tab: BrowserTab, name: Str) {
  tab.click("Add crater")
  tab.click(css("[role=menuitem]", showing: name))
}

fn times_of(tab: BrowserTab, id: Int) -> (Int, Int) {
  clip = saved_plan(tab).schedule.get(id) else panic("the clip wasn't added")
  (clip.start, clip.end)
}

test "an empty timeline says what to do, and takes two downlinks in a row" {
  tab = open_plan(plan_of([]))
  expect tab.count(css(".pointing-lane p")) == 1
  tab.click("Add downlink")
  tab.click("Add downlink")
  expect tab.is_visible("Earth, 0:16:40 – 0:31:40") and tab.is_visible("Earth, 1:22:08 – 1:37:08")
  expect tab.count(css(".pointing-lane p")) == 0
}

test "a new crater is selected, and shows when it's in view" {
  tab = open_tab("/")
  add_crater(tab, "Schrödinger")
  expect tab.attribute(block("Schrödinger"), "aria-pressed") == "true"
  passes = tab.bounding_boxes(css(".in-view"))
  expect passes.size == 2 and passes[0].overlaps(tab.bounding_box(block("Schrödinger")))
}

test "a crater takes a brief free pass that has time for both turns" {
  set_time_limit(120s)

  // The sample has 81 min 40 s of imaging.
  (name, start, end, imaging) = each(
    ("Tycho", 7371, 7600, "85 min 29 s"),
    ("Clavius", 6960, 7552, "91 min 32 s"),
    ("Plato", 339, 600, "86 min 1 s"),
  )
  tab = open_tab("/")
  add_crater(tab, name)
  expect times_of(tab, 7) == (start, end) and tab.count(css(".toast")) == 0
  expect tab.texts(css(".totals dd"))[1..3] == ["244 s", imaging]
}

test "an empty timeline takes a pass of under two minutes" {
  tab = open_plan(plan_of([], Mission { altitude: 270 }))
  tab.type("Time", "0")
  add_crater(tab, "Posidonius")
  expect times_of(tab, 1) == (978, 1091) and tab.count(css(".toast")) == 0
}

test "where there's a roomy stretch, a clip keeps its margins" {
  tab = open_tab("/")
  add_crater(tab, "Schrödinger")
  expect times_of(tab, 7) == (5966, 6866)
  tab.click("Undo")
  tab.type("Time", "1000")
  tab.click("Add downlink")
  expect times_of(tab, 7) == (6121, 7000) and tab.count(css(".toast")) == 0
}

test "a clip that goes by the playhead says whether it's the view or the turns that are lacking" {
  (name, why) = each(
    ("Theophilus", "No free stretch has Theophilus in view"),
    ("Peary", "Peary is in view in free time, but the turns don't fit"),
  )
  tab = open_tab("/")
  add_crater(tab, name)
  expect tab.has_text(css(".toast"), "{why}, so its clip is by the playhead.")
  expect times_of(tab, 7) == (3900, 4800)
}

test "a downlink whose turns don't fit goes by the playhead, for 3 minutes if 15 won't fit" {
  tab = open_plan(plan_of([rolled(1, 0, 1000, -90), rolled(2, 1600, 18_993, -90)], Mission {}))
  expect tab.value("Time") == "1000"
  tab.click("Add downlink")
  why = "Earth is in view in free time, but the turns don't fit, so its clip is by the playhead."
  expect times_of(tab, 3) == (1000, 1180) and tab.has_text(css(".toast"), why)
  expect tab.texts(css(".totals dd"))[1] == "450 s"
}

test "a crater that's never in view is added with a warning" {
  tab = open_tab("/")
  tab.click("Add crater")
  tab.click("Langrenus never in view")
  expect tab.has_text(css(".toast"), "No free stretch has Langrenus in view")
  expect tab.count(css(".clip")) == 7
}

test "a full timeline says so" {
  tab = open_plan(plan_of([downlink(1, 0, 7000)]))
  add_crater(tab, "Tycho")
  expect tab.has_text(css(".toast"), "The timeline is full.") and tab.count(css(".clip")) == 1
}

test "a downlink takes the last seconds of a timeline, and then that's full" {
  tab = open_plan(plan_of([downlink(1, 0, 7000)]))
  tab.click("Add downlink")
  expect times_of(tab, 2) == (7000, 7067) and tab.count(css(".toast")) == 0
  tab.click("Add downlink")
  expect tab.has_text(css(".toast"), "The timeline is full.") and tab.count(css(".clip")) == 2
}

test "Backspace, while typing a crater's name in the menu, deletes no clip" {
  tab = open_tab("/")
  tab.click(block("Tycho"))
  tab.click("Add crater")
  for key in ["p", "backspace"] { tab.press(key) }
  expect tab.count(css(".clip")) == 6
}

test "the menu says which craters never get above the least elevation" {
  tab = open_sample(Mission { least_elevation: 30 })
  tab.click("Add crater")
  expect tab.texts(css("[role=menuitem]", showing: "Gassendi")) == ["Gassendi too low, 26° pass"]
  expect not tab.texts(css("[role=menuitem] .good")).any(it => it.contains("too low"))
}
