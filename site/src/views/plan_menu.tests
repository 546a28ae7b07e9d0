import codec
import sha256
import test_tabs { BrowserTab, css, open_tab }
import ./page_helpers { block, saved_plan }

with test_tabs

fn choose(tab: BrowserTab, item: Str) {
  tab.click("Plan")
  tab.click(item)
}

fn open_file(tab: BrowserTab, text: Str) {
  tab.add_file("plan.json", "application/json", text.bytes)
  choose(tab, "Open a file…")
  tab.drop_files(css(".drop-zone"), ["plan.json"])
}

test "a plan that's saved and cleared comes back from its file" {
  tab = open_tab("/")
  tab.click("Add a detour")
  detoured = saved_plan(tab)
  choose(tab, "Save to a file")
  choose(tab, "Clear the timeline")
  expect tab.texts(css(".totals dd")) == ["0 s", "0 s", "0 s", "0 s", "0 of 0 Mbit"]
  open_file(tab, tab.downloads()[0].text())
  expect saved_plan(tab) == detoured and tab.count(css("dialog")) == 0
  choose(tab, "Load the sample")
  expect saved_plan(tab) == sample.plan()
  tab.click("Undo")
  expect saved_plan(tab) == detoured
}

test "an urgent mark comes back from a file" {
  tab = open_tab("/")
  tab.click(block("Copernicus"))
  tab.click("Urgent: send these pictures first")
  choose(tab, "Save to a file")
  choose(tab, "Clear the timeline")
  open_file(tab, tab.downloads()[0].text())
  expect tab.texts(css(".urgent strong")) == ["Copernicus"]
}

test "a gentle turn comes back from a file" {
  tab = open_tab("/")
  tab.click(block("Turn to Copernicus"))
  tab.click("Gentle")
  choose(tab, "Save to a file")
  choose(tab, "Clear the timeline")
  open_file(tab, tab.downloads()[0].text())
  expect tab.attribute(css(".gentle"), "aria-label")
    == "Turn to Copernicus, 2:23:20 – 2:35:00, gentle"
}

test "a file with an impossible mission changes nothing" {
  tab = open_tab("/")
  open_file(tab, json.encode(sample.plan()).replace(`"altitude":500`, `"altitude":-5`))
  expect tab.has_text(css("dialog"), "That isn't a plan")
  tab.click("Cancel")
  expect tab.is_disabled("Undo")
}

test "a file with a recorder or a least elevation out of range is refused" {
  tab = open_tab("/")
  for (field, wrong) in [
    (`"least_elevation":0`, `"least_elevation":81`),
    (`"recorder":30000`, `"recorder":99`),
  ] {
    open_file(tab, json.encode(sample.plan()).replace(field, wrong))
    expect tab.has_text(css("dialog"), "That isn't a plan")
    tab.click("Cancel")
  }

  expect tab.is_disabled("Undo")
}

// The sample, as the page saved it before it had a recorder.
const older_file = `{"mission":{"altitude":500,"inclination":80,"node_longitude":-15,"orbits":2,`
  + `"sun_latitude":1,"sun_longitude":55,"earth_latitude":0,"earth_longitude":0,"turn_rate":0.20,`
  + `"keep_out":35,"trusts_shadow":false},"schedule":{"clips":[`
  + `{"id":1,"target":{"crater":"plato"},"start":600,"end":2000,"roll":0},`
  + `{"id":2,"target":"earth","start":2500,"end":3900,"roll":-90},`
  + `{"id":3,"target":{"crater":"tycho"},"start":7600,"end":8600,"roll":0},`
  + `{"id":4,"target":{"crater":"copernicus"},"start":9300,"end":10500,"roll":0},`
  + `{"id":5,"target":"earth","start":11500,"end":12900,"roll":150},`
  + `{"id":6,"target":{"crater":"clavius"},"start":17000,"end":18300,"roll":0}]}}`

test "an older plan takes the defaults, from a file or from the browser" {
  tab = open_tab("/")
  choose(tab, "Clear the timeline")
  open_file(tab, older_file)
  expect saved_plan(tab) == sample.plan()
  tab.store(:local, "plan", older_file)
  tab.reload()

  // A plan that couldn't be read would show the sample too, but with a notice.
  expect tab.count(css(".toast")) == 0
  expect tab.texts(css(".totals dd"))
    == ["339 s", "244 s", "81 min 40 s", "36 min 13 s", "36,000 of 49,000 Mbit"]
}

test "a file with a misspelled field is refused, and not opened with that field's default" {
  tab = open_tab("/")
  for (field, misspelled) in [(`"keep_out":35`, `"keepout":60`), (`"roll":150`, `"rol":150`)] {
    open_file(tab, json.encode(sample.plan()).replace(field, misspelled))
    expect tab.has_text(css("dialog"), "That isn't a plan")
    tab.click("Cancel")
  }

  expect tab.is_disabled("Undo")
}

// This was saved before turns could be gentle. It has a short gap, a turn that's given up, two
// detours and an urgent clip.
const file_before_gentle = `{"mission":{"altitude":500,"inclination":80,"node_longitude":-15,`
  + `"orbits":2,"sun_latitude":1,"sun_longitude":55,"earth_latitude":0,"earth_longitude":0,`
  + `"turn_rate":0.20,"keep_out":35,"trusts_shadow":false,"recorder":20000,"camera_rate":10,`
  + `"downlink_rate":20,"lock_on":30,"least_elevation":0},"schedule":{"clips":[`
  + `{"id":1,"target":{"crater":"plato"},"start":600,"end":2000,"roll":0,"is_urgent":false},`
  + `{"id":2,"target":"earth","start":2500,"end":3900,"roll":-90,"is_urgent":false},`
  + `{"id":7,"target":"earth","start":3950,"end":4000,"roll":0,"is_urgent":false},`
  + `{"id":3,"target":{"crater":"tycho"},"start":7600,"end":8600,"roll":0,`
  + `"detour":{"sun_angle":10,"bearing":-40},"is_urgent":false},`
  + `{"id":4,"target":{"crater":"copernicus"},"start":9300,"end":10500,"roll":0,"is_urgent":true},`
  + `{"id":5,"target":"earth","start":11500,"end":12900,"roll":150,"is_urgent":false},`
  + `{"id":6,"target":{"crater":"clavius"},"start":17000,"end":18300,"roll":0,`
  + `"detour":{"sun_angle":60,"bearing":90},"is_urgent":false}]}}`

test "a file from before gentle turns is exported byte for byte as it was then" {
  set_time_limit(120s)
  tab = open_tab("/")
  open_file(tab, file_before_gentle)
  expect tab.count(css(".clip")) == 7
  expect saved_plan(tab).schedule.clips.all(clip => not clip.is_gentle)
  tab.click("Export")
  tab.click("Download sequence (CSV)")
  tab.click("Download every second (CSV)")
  expect tab.downloads().map(file => codec.hex(sha256.sha256(file.text()))) == [
    "d84e498f403c5255d8cb0a3ea195d98e7832fc04e8a50c266e9b98d0f5307e81",
    "f8a66d8974fe20f9b7b85ea3092b4f644ca6f83f565efcc077d37b8136a7805d",
  ]
}
