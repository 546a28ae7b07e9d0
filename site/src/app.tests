import test_tabs { css, open_tab }

with test_tabs

test "the sample's totals" {
  // The craters have 1400 + 1000 + 1200 + 1300 s. Earth has 2 × 1400 s, less 244 missing and 383
  // hidden.
  expect open_tab("/").texts(css(".totals dd")) == ["339 s", "244 s", "81 min 40 s", "36 min 13 s"]
}

test "a damaged saved plan is reported" {
  tab = open_tab("/")
  tab.store(:local, "plan", "[")
  tab.reload()
  expect tab.has_text(css(".toast"), "couldn't be read") and tab.count(css(".clip")) == 6
}

test "the keys do what Help says" {
  tab = open_tab("/")
  tab.click("Help")
  expect tab.is_visible("Forward a minute")
  tab.click("Close")
  for key in ["l", "l", "j", ".", ".", ","] { tab.press(key) }
  expect tab.value("Time") == "1061"
  tab.click("Start 244 s later")
  tab.press("ctrl+z")
  expect tab.is_visible("244 s missing")
  tab.press("k")
  expect tab.is_visible("Pause")
}

test "the page fits a phone and a tablet" {
  tab = open_tab("/")
  for width in [360, 768, 1024] {
    tab.resize(width, 800)
    expect not tab.overflows_horizontally(css("html"))
  }
}
