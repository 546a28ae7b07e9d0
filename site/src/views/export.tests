import test_tabs { css, open_tab }
import ../rules/clip { Clip, Detour }
import ../rules/helpers { downlink, imaging, plain, plan_of, plato, rolled, tycho }
import ../rules/mission { Mission }
import ../rules/plan { Plan }
import ./page_helpers { open_plan }

with test_tabs

test "a faulty plan is exported with a warning, and its faults are in the file" {
  tab = open_tab("/")
  tab.click("Export")
  expect tab.has_text(css("dialog"), "can't be flown safely")
  expect tab.texts(css("tbody tr", showing: "Gap too short"))
    == ["Turn to Earth 0:33:20 0:45:44 94.3 0 Gap too short by 244 s"]
  tab.click("Download sequence (CSV)")
  tab.click("Download every second (CSV)")
  [steps, seconds] = tab.downloads() else panic("two files were asked for")
  expect steps.text().contains("12900,13537,Turn to Clavius,16.1,0,Sun in the camera for 339 s,")
  expect seconds.text().contains("\n13250,16.229,true,false,")
}

test "the preview has each row's own seconds of Sun and contact" {
  through = Clip { ..rolled(2, 500, 2200, 170), detour: Detour { sun_angle: 0, bearing: 0 } }
  tab = open_plan(plan_of([rolled(1, 0, 100, 0), through]))
  tab.click("Export")
  expect tab.texts(css("dialog tbody tr")) == [
    "Downlink to Earth 0:00:00 0:01:40 90.0 100",
    "Turn to detour 0:01:40 0:03:10 0.0 0 Sun in the camera for 30 s",
    "Turn to Earth 0:03:10 0:04:30 0.0 0 Sun in the camera for 30 s",
    "Hold 0:04:30 0:08:20 80.0 0",
    "Downlink to Earth 0:08:20 0:36:40 80.0 1639 Earth behind the Moon for 61 s",
    "Hold 0:36:40 1:57:47 80.0 0",
  ]
}

test "a mended plan is exported with its detour" {
  tab = open_tab("/")
  tab.click("Start 244 s later")
  tab.click("Add a detour")
  tab.click("Export")
  expect tab.is_visible("The camera stays out of the Sun, and every turn fits its gap.")
  tab.click("Download sequence (CSV)")
  expect tab.downloads()[0].text().contains("Turn to detour")
  tab.click("Close")
  expect tab.count(css("dialog")) == 0
}

// Opens a plan that has just one finding, and gives what Export says of it.
fn verdict_on(plan: Plan, finding: Str) -> List<Text> {
  tab = open_plan(plan)
  [listed] = tab.texts(css(".findings strong")) else panic("the plan should have one finding")
  expect listed.starts_with(finding)
  tab.click("Export")
  expect tab.texts(css("dialog tbody .bad")).has(listed)
  tab.texts(css("dialog p.bad, dialog p.good"))
}

test "Sun in the camera, a short gap and a pass that's too fast each bring the warning alone" {
  set_time_limit(120s)
  slow = Mission { ..plain, turn_rate: 0.5 }
  for (plan, finding) in [
    (plan_of([rolled(1, 0, 100, 0), rolled(2, 500, 600, 170)]), "Sun in the camera for 60 s"),
    (plan_of([rolled(1, 0, 100, 0), rolled(2, 219, 600, -120)]), "Gap too short by 1 s"),
    (
      plan_of([imaging(1, :peary, 1500, 2000), rolled(2, 5000, 6000, -90)], slow),
      "Too fast to track",
    ),
  ] {
    expect verdict_on(plan, finding)
      == ["This sequence can't be flown safely as planned. Its file lists each finding."]
  }
}

test "a fault that only wastes time is listed, and brings no warning" {
  set_time_limit(120s)
  for (clip, finding) in [
    (downlink(1, 2000, 3000), "Earth behind the Moon for 861 s"),
    (imaging(1, :plato, 4000, 4100), "Below the horizon for 100 s"),
    (imaging(1, :ptolemaeus, 0, 100), "Crater in darkness for 100 s"),
  ] {
    expect verdict_on(plan_of([clip]), finding)
      == ["The camera stays out of the Sun, and every turn fits its gap."]
  }
}

test "the dialog states what's lost and left aboard, and neither brings a warning" {
  clips = [plato, tycho]
  tab = open_plan(plan_of(clips, Mission { recorder: 15_000 }))
  tab.click("Export")
  expect tab.texts(css("dialog > p"))[..2] == [
    "The camera stays out of the Sun, and every turn fits its gap.",
    "Of the 24,000 Mbit taken, 9,000 are lost and 15,000 are left aboard.",
  ]
  expect tab.texts(css("dialog tbody .bad")).filter(it => it != "")
    == ["Pictures lost: 9000 Mbit", "Left aboard: 15000 Mbit"]
}
