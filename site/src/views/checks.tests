import test_tabs { BrowserTab, css, open_tab }
import ../rules/clip { Detour }
import ../rules/helpers { downlink, imaging, plan_of, plato, rolled, tycho }
import ../rules/mission { Mission }
import ../rules/sample
import ./page_helpers { block, enter, open_plan, open_sample, saved_plan }

with test_tabs

const trim = "Trim to what's in view"

test "the sample's findings are listed worst first, and each leads to its moment" {
  tab = open_tab("/")
  expect tab.texts(css(".findings .plain")) == [
    "Sun in the camera for 339 s Turn to Clavius, at 3:38:06",
    "Gap too short by 244 s Turn to Earth, at 0:41:40",
    "Earth behind the Moon for 383 s Downlink to Earth, at 0:58:37",
    "Left aboard: 13,000 Mbit At the end, 5:16:33",
  ]
  tab.click(css(".findings .plain", showing: "Clavius"))
  expect tab.attribute(block("Turn to Clavius"), "aria-pressed") == "true"
  expect tab.count(css(".sky .blinded")) == 1
}

test "three clicks mend the sample's pointing" {
  tab = open_tab("/")
  tab.click("Start 244 s later")
  tab.click(trim)
  tab.click("Add a detour")
  expect tab.texts(css(".totals dd"))
    == ["0 s", "0 s", "81 min 40 s", "36 min 13 s", "36,000 of 49,000 Mbit"]
  expect tab.is_visible("Earth, 0:45:44 – 0:58:37")
  tab.click("Checks 1")
  expect tab.texts(css(".findings strong")) == ["Left aboard: 13,000 Mbit"]
  tab.click(block("Clavius"))
  tab.click("Delete")
  expect tab.has_text(css(".all-clear"), "Each of the 18,993 seconds was checked.")
}

test "a double click mends just one finding" {
  tab = open_tab("/")
  tab.double_click("Start 244 s later")
  expect tab.count(css(".findings li")) == 3
}

test "a double click mends just one of two findings that have the same button" {
  clips = [rolled(1, 0, 100, 0), rolled(2, 200, 300, -120), rolled(3, 400, 500, 0)]
  tab = open_plan(plan_of(clips))
  tab.double_click(css(".findings li:first-child .small"))
  expect saved_plan(tab).schedule.clips == [clips[0], rolled(2, 220, 320, -120), clips[2]]
}

test "a double click on the trim doesn't press the button that takes its place" {
  tab = open_tab("/")
  tab.double_click(trim)
  expect saved_plan(tab) == sample.plan().with_clip(rolled(2, 2500, 3517, -90))
  expect tab.texts(css(".findings li:nth-child(3) .small")) == ["Add a downlink"]
}

test "a later start moves the whole clip, even if that hides a trimmed end again" {
  tab = open_tab("/")
  tab.click(trim)
  tab.click("Start 244 s later")
  expect saved_plan(tab).schedule.get(2) == rolled(2, 2744, 3761, -90)
  totals = tab.texts(css(".totals dd"))
  expect totals[1] == "0 s" and totals[3] == "36 min 13 s"
  expect tab.has_text(css(".findings li", showing: "Earth behind the Moon for 244 s"), trim)
}

test "a later start shortens a clip if the next one is in the way" {
  clips = [rolled(1, 0, 100, -90), rolled(2, 150, 500, -30), rolled(3, 600, 900, -30)]
  tab = open_plan(plan_of(clips, Mission {}))
  tab.click("Start 250 s later")
  expect saved_plan(tab).schedule.clips == [clips[0], rolled(2, 400, 600, -30), clips[2]]
  expect tab.texts(css(".totals dd"))[3] == "10 min" and tab.is_visible("All checks pass")
}

test "a short gap has no button if its clip has no room to start later" {
  clips = [rolled(1, 0, 100, -90), rolled(2, 150, 250, -30), rolled(3, 300, 600, -30)]
  tab = open_plan(plan_of(clips, Mission {}))
  expect advice_on(tab, "Gap too short by 250 s")
    == ["There's no room to start this clip later, so move it or its neighbors."]
}

// What each finding with these words says, in place of a button.
fn advice_on(tab: BrowserTab, finding: Str) -> List<Text> {
  var advice = List<Text>()
  for place, summary in tab.texts(css(".findings strong")) {
    if not summary.starts_with(finding) { continue }
    row = ".findings li:nth-child({place + 1})"
    expect tab.count(css("{row} .small")) == 0
    advice.append(tab.texts(css("{row} p")))
  }

  advice
}

test "a sunstruck crater, a dark one and a pass that's too fast each get advice" {
  tab = open_sample(Mission { sun_latitude: 0, sun_longitude: 126 })
  expect tab.has_text(css(".findings li", showing: "Sun in the camera for 265 s"), "Image Tycho")
  expect advice_on(tab, "Sun in the camera for 265 s")
    == ["Use another part of the pass, or another crater."]
  expect advice_on(tab, "Crater in darkness")
    == List.filled(4, Text("Choose a sunlit crater, or move the Sun in the Mission tab."))
  expect advice_on(open_sample(Mission { turn_rate: 0.1 }), "Too fast to track") == List.filled(
    4,
    Text("Fly higher, raise the rate limit, or image before the craft is overhead."),
  )
}

test "a sunstruck hold points to its clip, and rolling that clip clears both" {
  tab = open_plan(plan_of([rolled(1, 100, 200, 90)], Mission { sun_longitude: 90 }))
  expect tab.texts(css(".findings strong"))
    == [100, 100, 18_793].map(seconds => "Sun in the camera for {seconds} s")
  hold = "This holds the attitude of the clip beside it, so change that clip."
  expect tab.texts(css(".findings li > :last-child")) == [hold, "Roll away from the Sun", hold]
  tab.click("Roll away from the Sun")
  expect saved_plan(tab).schedule.clips == [rolled(1, 100, 200, -91)]
  expect tab.is_visible("All checks pass")
}

test "a detour keeps its margin from the Sun, even where a closer one would fit the gap" {
  tab = open_plan(sample.plan().with_clip(rolled(5, 14_900, 16_310, 150)) else panic("it fits"))
  tab.click("Add a detour")
  expect saved_plan(tab).schedule.get(6)?.detour == Detour { sun_angle: 50, bearing: 80 }
  expect tab.texts(css(".totals dd"))[0] == "0 s"
  tab.click(css("[role=tab]", showing: "Checks"))
  tab.click("Gap too short by 15 s Turn to Clavius, at 4:43:20")
  enter(tab, "Detour from Sun (°)", "40")
  enter(tab, "Around Sun (°)", "70")
  expect saved_plan(tab).schedule.get(6)?.detour == Detour { sun_angle: 40, bearing: 70 }
  expect tab.texts(css(".totals dd"))[0] == "0 s" and tab.count(css(".findings li")) == 0
  expect tab.texts(css(".figures dt"))[2] == "Spare"
}

test "a detour through the Sun is replaced with a safe one" {
  clavius = Clip { ..sample.plan().schedule.clips[5], detour: Detour { sun_angle: 0, bearing: 0 } }
  tab = open_plan(sample.plan().with_clip(clavius) else panic("it hasn't moved"))
  expect tab.texts(css(".totals dd"))[0] == "381 s"
  tab.click("Find a safe detour")
  expect saved_plan(tab).schedule.get(6)?.detour == Detour { sun_angle: 50, bearing: 80 }
  expect tab.texts(css(".totals dd"))[0] == "0 s"
}

test "a turn that ends in the Sun says that no detour will do" {
  tab = open_plan(plan_of([rolled(1, 0, 100, 0), rolled(2, 500, 600, 80)]))
  tab.click("Add a detour")
  expect tab.has_text(css(".toast"), "No detour was found") and tab.is_disabled("Undo")
}

test "the all-clear gives the closest that any turn comes to the Sun" {
  // Both clips are 90° from the Sun, and the detour between them is 40° from it.
  back = Clip { ..rolled(2, 500, 600, 0), detour: Detour { sun_angle: 40, bearing: 0 } }
  tab = open_plan(plan_of([rolled(1, 0, 100, 0), back]))
  expect tab.has_text(css(".all-clear"), "no closer to the Sun than 40.0°.")
}

test "a fault that only wastes time is still listed, in place of the all-clear" {
  tab = open_plan(plan_of([downlink(1, 2000, 3000)]))
  expect tab.texts(css(".findings strong")) == ["Earth behind the Moon for 861 s"]
  expect tab.count(css(".all-clear, .findings .serious")) == 0
}

test "imaging, the in-view band and a trim all go by the least elevation" {
  tab = open_sample(Mission { least_elevation: 30 })
  expect tab.texts(css(".totals dd"))[2] == "53 min 21 s"
  tab.click(block("Plato"))
  expect tab.texts(css(".findings strong")) == ["Too low in the sky for 493 s"]
  expect tab.is_visible(css("[aria-label='Plato in view, 0:15:10 – 0:30:17']"))
  tab.click(trim)
  expect tab.is_visible("Plato, 0:15:10 – 0:30:17") and tab.count(css(".findings li")) == 0
}

fn expect_passes_and_no_trim(tab: BrowserTab, finding: Str) {
  expect tab.has_text(css(".findings li", showing: finding), "spans more than one pass")
  expect not tab.is_visible(trim)
}

test "a downlink that's hidden only between two passes has no trim, and says why" {
  tab = open_sample(Mission { orbits: 3, downlink_rate: 5 })
  tab.click(css(".findings li:last-child .small"))
  expect tab.is_visible("Earth, 5:14:09 – 7:38:33")
  expect tab.texts(css(".totals dd"))[4] == "40,565 of 49,000 Mbit"
  expect_passes_and_no_trim(tab, "Earth behind the Moon for 2604 s")

  // The one trim under Checks is for the sample's first downlink.
  tab.click(css("[role=tab]", showing: "Checks"))
  expect tab.has_text(css(".findings li", showing: "2604 s"), "spans more than one pass")
  tab.click(trim)
  expect tab.is_visible("Earth, 0:41:40 – 0:58:37")
  expect_passes_and_no_trim(tab, "Earth behind the Moon for 2604 s")
}

test "a trim cuts a downlink's two ends, and keeps both passes" {
  tab = open_plan(plan_of([rolled(1, 4000, 23_000, -90)], Mission { orbits: 3 }))
  expect tab.texts(css(".totals dd"))[3] == "229 min 45 s"
  tab.click(trim)
  expect saved_plan(tab).schedule.clips == [rolled(1, 6121, 22_510, -90)]
  expect tab.texts(css(".totals dd"))[3] == "229 min 45 s"
  expect_passes_and_no_trim(tab, "Earth behind the Moon")
}

test "a trim cuts a crater's two ends, and keeps both passes" {
  tab = open_plan(plan_of([imaging(1, :plato, 0, 12_500)], Mission { orbits: 3 }))
  expect tab.texts(css(".totals dd"))[2] == "68 min 17 s"
  tab.click(trim)
  expect saved_plan(tab).schedule.clips == [imaging(1, :plato, 339, 11_884)]
  expect tab.texts(css(".totals dd"))[2] == "68 min 17 s"
  expect_passes_and_no_trim(tab, "Below the horizon")
}

test "a trim that would cost a later clip its contact says so, and changes nothing" {
  // The turn to Peary is given up. Starting it sooner leaves the craft 45 s further from Earth.
  clips = [imaging(1, :plato, 600, 2800), imaging(2, :peary, 2800, 2810), downlink(3, 2810, 3500)]
  tab = open_plan(plan_of(clips, Mission {}))
  tab.click(trim)
  expect tab.texts(css(".totals dd"))[3] == "1 min 39 s"
  expect tab.has_text(css(".toast"), "nothing was changed") and tab.is_disabled("Undo")
}

test "a loss leads to its clip and its moment, and what's left aboard to the end" {
  tab = open_sample(Mission { recorder: 15_005 })
  tab.click("Left aboard: 13,000 Mbit At the end, 5:16:33")
  expect tab.value("Time") == "18993"
  tab.click("Pictures lost: 6,995 Mbit Image Copernicus, at 2:43:20")
  expect tab.attribute(block("Copernicus"), "aria-pressed") == "true"
    and tab.value("Time") == "9801"
  expect tab.texts(css(".findings strong")) == ["Pictures lost: 6,995 Mbit"]
}

test "one press gets the sample home if it has a third orbit, and one Undo takes it back" {
  tab = open_sample(Mission { orbits: 3 })
  before = saved_plan(tab)
  tab.click("Add a downlink")
  expect tab.texts(css(".totals dd"))
    == ["339 s", "244 s", "81 min 40 s", "47 min 33 s", "49,000 of 49,000 Mbit"]
  expect tab.texts(css(".clip strong"))[5..] == ["Clavius", "Earth"]
  expect tab.texts(css(".amounts div")) == ["Clavius, 4:43:20 13,000 Mbit"]
  tab.click("Undo")
  expect saved_plan(tab) == before and tab.is_disabled("Undo")
}

const loss_button = ".findings li:first-child .small"

test "one press stops a clip losing pictures" {
  clips = [plato, tycho]
  tab = open_plan(plan_of(clips, Mission { recorder: 15_000 }))
  expect tab.texts(css(".findings .plain"))[0]
    == "Pictures lost: 9,000 Mbit Image Tycho, at 2:08:20"
  tab.double_click(css(loss_button))
  expect tab.texts(css(".clip strong")) == ["Plato", "Earth", "Tycho"]
  expect tab.count(css(".loss")) == 0 and tab.texts(css(".totals dd"))[..2] == ["0 s", "0 s"]
}

test "a loss that no downlink can lessen says so, and changes nothing" {
  tab = open_plan(plan_of([plato], Mission { recorder: 10_000 }))
  expect tab.texts(css(".findings .plain"))[0]
    == "Pictures lost: 4,000 Mbit Image Plato, at 0:26:40"
  tab.click(css(loss_button))
  expect tab.has_text(css(".toast"), "No downlink was found") and tab.is_disabled("Undo")
}
