import test_tabs { BrowserTab, css, open_tab }
import ./page_helpers { saved_plan }

with test_tabs

fn choose(tab: BrowserTab, item: Str) {
  tab.click("Plan")
  tab.click(item)
}

fn open_file(tab: BrowserTab, text: Str) {
  tab.add_file("plan.json", "application/json", text.bytes)
  choose(tab, "Open a file…")
  tab.drop_files(css(".drop-zone"), ["plan.json"])
}

test "a plan that's saved and cleared comes back from its file" {
  tab = open_tab("/")
  tab.click("Add a detour")
  detoured = saved_plan(tab)
  choose(tab, "Save to a file")
  choose(tab, "Clear the timeline")
  expect tab.texts(css(".totals dd")) == ["0 s", "0 s", "0 s", "0 s"]
  open_file(tab, tab.downloads()[0].text())
  expect saved_plan(tab) == detoured and tab.count(css("dialog")) == 0
  choose(tab, "Load the sample")
  expect saved_plan(tab) == sample.plan()
  tab.click("Undo")
  expect saved_plan(tab) == detoured
}

test "a file with an impossible mission changes nothing" {
  tab = open_tab("/")
  open_file(tab, json.encode(sample.plan()).replace(`"altitude":500`, `"altitude":-5`))
  expect tab.has_text(css("dialog"), "That isn't a plan")
  tab.click("Cancel")
  expect tab.is_disabled("Undo")
}

test "a file with a misspelled field is refused, and not opened with that field's default" {
  tab = open_tab("/")
  for (field, misspelled) in [(`"keep_out":35`, `"keepout":60`), (`"roll":150`, `"rol":150`)] {
    open_file(tab, json.encode(sample.plan()).replace(field, misspelled))
    expect tab.has_text(css("dialog"), "That isn't a plan")
    tab.click("Cancel")
  }

  expect tab.is_disabled("Undo")
}
