import test_tabs { css, open_tab }
import ./rules/helpers { gentle, imaging, plain, plan_of, rolled }
import ./rules/mission { Mission }
import ./views/page_helpers { block, enter, open_plan, saved_plan }

with test_tabs

test "the sample's totals" {
  // The craters have 1400 + 1000 + 1200 + 1300 s. Earth has 2 × 1400 s, less 244 missing and 383
  // hidden.
  expect open_tab("/").texts(css(".totals dd"))
    == ["339 s", "244 s", "81 min 40 s", "36 min 13 s", "36,000 of 49,000 Mbit"]
}

test "README.md's example mends the sample and exports it" {
  set_time_limit(120s)
  tab = open_tab("/")
  tab.click("Start 244 s later")
  tab.click("Trim to what's in view")
  tab.click("Add a detour")
  tab.click("Mission")
  enter(tab, "Orbits", "3")
  tab.click("Checks 1")
  tab.click("Add a downlink")
  tab.click("Checks")
  expect tab.is_visible("All checks pass")
  expect tab.texts(css(".totals dd"))
    == ["0 s", "0 s", "81 min 40 s", "47 min 33 s", "49,000 of 49,000 Mbit"]
  tab.click("Export")
  tab.click("Download sequence (CSV)")
  expect tab.downloads()[0].text().lines().size == 1 + 20
}

test "a damaged saved plan is reported" {
  tab = open_tab("/")
  tab.store(:local, "plan", "[")
  tab.reload()
  expect tab.has_text(css(".toast"), "couldn't be read") and tab.count(css(".clip")) == 6
}

test "the keys do what Help says" {
  tab = open_tab("/")
  tab.click("Help")
  expect tab.is_visible("Forward a minute") and tab.has_text(css("dialog"), "switch on Gentle")
  tab.click("Close")
  for key in ["l", "l", "j", ".", ".", ","] { tab.press(key) }
  expect tab.value("Time") == "1061"
  tab.click("Start 244 s later")
  tab.press("ctrl+z")
  expect tab.texts(css(".missing")) == ["244 s missing"]
  tab.click(css(".ruler"))
  tab.press("space")
  expect tab.is_visible("Pause")
}

test "no key changes the plan from inside a menu or a dialog" {
  set_time_limit(120s)
  tab = open_tab("/")
  tab.click("Start 244 s later")
  before = saved_plan(tab)
  for opener in ["Add crater", "Plan", "Export", "Help"] {
    tab.click(block("Tycho"))
    tab.click(opener)

    // Space would press the item that has the focus, and Escape closes it.
    for command in commands.all.filter(it => it.id is not :play | :cancel) {
      tab.press(command.keys.replace("mod", "ctrl").replace("plus", "+"))
      expect saved_plan(tab) == before
    }

    tab.press("escape")
  }
}

test "everything that has a tooltip is a stop for the Tab key" {
  tab = open_tab("/")
  tab.click(block("Tycho"))
  expect tab.count(css(".in-view[data-tip]")) == 2
  expect tab.count(css("[data-tip]:not(button, [tabindex='0'])")) == 0
}

test "the page fits a phone and a tablet" {
  tab = open_tab("/")
  for width in [360, 768, 1024] {
    tab.resize(width, 800)
    expect not tab.overflows_horizontally(css("html"))
    expect not tab.overflows_horizontally(css(".sky"))
  }
}

test "Space presses a button that has the focus, and doesn't play" {
  tab = open_tab("/")
  tab.press_in("Add downlink", "space")
  expect tab.count(css(".clip")) == 7 and tab.is_visible("Play")
}

test "the longest mission, full of slow turns, is checked and exported to its last second" {
  set_time_limit(120s)

  // Each quarter turn takes 1800 s, and has a gap of 1700 s.
  clips = List.filled_by(38, i => rolled(i, i * 2000, i * 2000 + 300, i % 2 * -90))
  tab = open_plan(plan_of(clips, Mission { ..plain, altitude: 1000, orbits: 6, turn_rate: 0.05 }))
  expect tab.texts(css(".totals dd"))[..2] == ["0 s", "3700 s"]
  tab.click("Export")
  tab.click("Download every second (CSV)")
  expect tab.downloads()[0].text().lines().size == 1 + 77_112
}

test "a gentle turn that lasts a whole day gets a detour, and is exported to its last second" {
  set_time_limit(120s)

  // The camera rolls 120° in 86,398 s, and half of that is inside the keep-out.
  tab = open_plan(plan_of([rolled(1, 0, 1, 30), gentle(rolled(2, 86_399, 86_400, 150))]))
  expect tab.texts(css(".totals dd"))[..2] == ["43200 s", "0 s"]
  tab.click("Add a detour")
  expect tab.texts(css(".totals dd"))[..2] == ["0 s", "0 s"] and tab.is_checked("Gentle")
  tab.click("Export")
  tab.click("Download every second (CSV)")
  expect tab.downloads()[0].text().lines().size == 1 + 86_401
}

test "the longest mission, at the highest rates, gets a downlink that empties the recorder" {
  set_time_limit(120s)

  // Each lap has all 1400 s of a pass over Plato, which is more than the recorder holds.
  mission = Mission {
    altitude: 1000,
    orbits: 6,
    recorder: 1_000_000,
    camera_rate: 1000,
    downlink_rate: 1000,
    lock_on: 600,
  }

  clips = List.filled_by(6, lap => imaging(lap, :plato, lap * 12_852 + 1100, lap * 12_852 + 2500))
  tab = open_plan(plan_of(clips, mission))
  expect tab.texts(css(".totals dd"))[4] == "0 of 8,400,000 Mbit"
  tab.click(css(".findings li:last-child .small"))
  expect tab.texts(css(".totals dd"))[3..] == ["26 min 40 s", "1,000,000 of 8,400,000 Mbit"]
  tab.click("Export")
  expect tab.is_visible("Of the 8,400,000 Mbit taken, 7,400,000 are lost and 0 are left aboard.")
}

test "random use never breaks the page" {
  set_time_limit(120s)
  open_tab("/").run_random_steps(80)
}
