import test_tabs { css, open_tab }
import ../rules/helpers { downlink, plan_of }
import ../rules/mission { Mission }
import ./page_helpers { block, open_plan, open_sample }

with test_tabs

test "an empty timeline says what to do, and takes two downlinks in a row" {
  tab = open_plan(plan_of([]))
  expect tab.count(css(".pointing-lane p")) == 1
  tab.click("Add downlink")
  tab.click("Add downlink")
  expect tab.is_visible("Earth, 0:16:40 – 0:31:40") and tab.is_visible("Earth, 1:22:08 – 1:37:08")
  expect tab.count(css(".pointing-lane p")) == 0
}

test "a new crater is selected, and shows when it's in view" {
  tab = open_tab("/")
  tab.click("Add crater")
  tab.click(css("[role=menuitem]", showing: "Schrödinger"))
  expect tab.attribute(block("Schrödinger"), "aria-pressed") == "true"
  passes = tab.bounding_boxes(css(".in-view"))
  expect passes.size == 2 and passes[0].overlaps(tab.bounding_box(block("Schrödinger")))
}

test "a crater that's never in view is added with a warning" {
  tab = open_tab("/")
  tab.click("Add crater")
  tab.click("Langrenus never in view")
  expect tab.has_text(css(".toast"), "No free stretch has Langrenus in view")
  expect tab.count(css(".clip")) == 7
}

test "a full timeline says so" {
  tab = open_plan(plan_of([downlink(1, 0, 7000)]))
  tab.click("Add downlink")
  expect tab.has_text(css(".toast"), "The timeline is full.") and tab.count(css(".clip")) == 1
}

test "Backspace, while typing a crater's name in the menu, deletes no clip" {
  tab = open_tab("/")
  tab.click(block("Tycho"))
  tab.click("Add crater")
  for key in ["p", "backspace"] { tab.press(key) }
  expect tab.count(css(".clip")) == 6
}

test "the menu says which craters never get above the least elevation" {
  tab = open_sample(Mission { least_elevation: 30 })
  tab.click("Add crater")
  expect tab.texts(css("[role=menuitem]", showing: "Gassendi")) == ["Gassendi too low, 26° pass"]
  expect not tab.texts(css("[role=menuitem] .good")).any(it => it.contains("too low"))
}
