import test_tabs { css, open_tab }

with test_tabs

test "a faulty plan is exported with a warning, and its faults are in the file" {
  tab = open_tab("/")
  tab.click("Export")
  expect tab.has_text(css("dialog"), "can't be flown safely")
  expect tab.texts(css("tbody tr", showing: "Gap too short"))
    == ["Turn to Earth 0:33:20 0:45:44 94.3 0 Gap too short by 244 s"]
  tab.click("Download sequence (CSV)")
  tab.click("Download every second (CSV)")
  [steps, seconds] = tab.downloads() else panic("two files were asked for")
  expect steps.text().contains("12900,13537,Turn to Clavius,16.1,0,Sun in the camera for 339 s,")
  expect seconds.text().contains("\n13250,16.229,true,false,")
}

test "a mended plan is exported with its detour" {
  tab = open_tab("/")
  tab.click("Start 244 s later")
  tab.click("Add a detour")
  tab.click("Export")
  expect tab.is_visible("The camera stays out of the Sun, and every turn fits its gap.")
  tab.click("Download sequence (CSV)")
  expect tab.downloads()[0].text().contains("Turn to detour")
  tab.click("Close")
  expect tab.count(css("dialog")) == 0
}
