import test_tabs { BrowserTab, css, open_tab }
import ../rules/mission { Mission }
import ./page_helpers { block, enter, open_sample, saved_plan }

with test_tabs

fn open_clip(label: Str) -> BrowserTab {
  tab = open_tab("/")
  tab.click(block(label))
  tab
}

test "a clip's start, length and target can be typed" {
  tab = open_clip("Tycho")
  enter(tab, "Start", "1:50:00")
  enter(tab, "Length (s)", "600")
  tab.type("Target", "Earth")
  expect tab.is_visible("Earth, 1:50:00 – 2:00:00")
  expect tab.texts(css(".totals dd"))[2..] == ["65 min", "46 min 13 s", "26,000 of 39,000 Mbit"]
}

test "a time that can't be used is explained, and changes nothing" {
  tab = open_clip("Tycho")
  for (field, text, why) in [
    ("Start", "noon", "Write the start as hours:minutes:seconds, such as 1:05:00."),
    ("Start", "0:20:00", "That would overlap another clip."),
    ("Start", "5:10:00", "The timeline ends at 5:16:33."),
    ("Length (s)", "0", "A clip lasts at least a second."),
    ("Length (s)", "999999999999", "The timeline ends at 5:16:33."),
  ] {
    enter(tab, field, text)
    expect tab.texts(css(".fields [role=alert]")) == [why]
  }

  expect tab.value("Start") == "2:06:40" and tab.is_disabled("Undo")
}

test "an entry that's left for another clip goes to the clip that it was typed for" {
  tab = open_clip("Tycho")
  tab.type("Length (s)", "600")
  tab.click(block("Plato"))
  expect tab.value("Length (s)") == "1400" and tab.is_visible("Tycho, 2:06:40 – 2:16:40")
}

test "rolling a downlink swings its camera toward the Sun" {
  tab = open_clip("Earth, 3:11:40")
  tab.type("Roll", "89")
  expect saved_plan(tab).schedule.get(5)?.roll == 89

  // The Sun is 55.006° from Earth, so the camera comes to 34.994°, just inside the keep-out.
  expect tab.texts(css(".readouts dd"))[0] == "34.9°"
  expect tab.texts(css(".findings strong")) == ["Sun in the camera for 1400 s"]
  tab.click("Roll away from the Sun")
  expect tab.texts(css(".readouts dd"))[0] == "145.0°"
}

test "deleting a clip joins its neighbors with a new turn, but Delete in a field only edits" {
  tab = open_clip("Earth, 0:41:40")
  tab.press_in("Start", "delete")
  expect tab.count(css(".clip")) == 6
  tab.click("Delete")
  expect tab.count(css(".clip")) == 5 and tab.is_visible(block("Turn to Tycho, 0:33:20"))
}

fn amounts_of(tab: BrowserTab, label: Str) -> List<Text> {
  tab.click(block(label))
  tab.texts(css(".amounts div"))
}

test "a crater's details say what became of its pictures, and when sending finished" {
  tab = open_sample(Mission { recorder: 15_005 })
  expect amounts_of(tab, "Copernicus") == [
    "Taken 12,000 Mbit",
    "Lost 6,995 Mbit",
    "Sent 5,005 Mbit",
    "Left aboard 0 Mbit",
    "Sending finished 3:24:41",
  ]
  expect amounts_of(tab, "Clavius")
    == ["Taken 13,000 Mbit", "Lost 0 Mbit", "Sent 0 Mbit", "Left aboard 13,000 Mbit"]
}

test "clips that take or send nothing say so" {
  tab = open_clip("Plato")
  tab.type("Target", "Langrenus")
  expect tab.texts(css(".amounts dd")) == ["0 Mbit", "0 Mbit", "0 Mbit", "0 Mbit"]
  expect amounts_of(tab, "Earth, 0:41:40").is_empty()
  expect tab.is_visible("This downlink sends nothing.")
}

const urgent_switch = "Urgent: send these pictures first"

test "an urgent clip is marked, goes first, and stays urgent after a reload" {
  set_time_limit(120s)
  tab = open_sample(Mission { downlink_rate: 10 })
  expect amounts_of(tab, "Earth, 0:41:40") == ["Plato, 0:10:00 7,430 Mbit"]
  expect amounts_of(tab, "Earth, 3:11:40")
    == ["Plato, 0:10:00 6,570 Mbit", "Tycho, 2:06:40 7,130 Mbit"]
  expect not tab.is_visible(urgent_switch) and tab.count(css(".urgent")) == 0
  tab.click(block("Copernicus"))
  tab.click(urgent_switch)
  tab.reload()
  expect tab.name_of(css(".urgent")) == "Copernicus, 2:35:00 – 2:55:00, urgent"
  expect amounts_of(tab, "Earth, 3:11:40")
    == ["Copernicus, 2:35:00 12,000 Mbit", "Plato, 0:10:00 1,700 Mbit"]
  expect amounts_of(tab, "Copernicus")[4] == "Sending finished 3:32:10"
  expect tab.is_checked(urgent_switch)
}

test "the urgent mark stays for another crater, and goes if the clip becomes a downlink" {
  tab = open_clip("Tycho")
  tab.click(urgent_switch)
  tab.type("Target", "Clavius")
  expect tab.count(css(".urgent")) == 1
  tab.type("Target", "Earth")
  expect tab.count(css(".urgent")) == 0 and saved_plan(tab).schedule.get(3)?.is_urgent == false
}
