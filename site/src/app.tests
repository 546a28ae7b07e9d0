import test_tabs { css, open_tab }

with test_tabs

test "the sample's totals" {
  // The craters have 1400 + 1000 + 1200 + 1300 s. Earth has 2 × 1400 s, less 244 missing and 383
  // hidden.
  expect open_tab("/").texts(css(".totals dd")) == ["339 s", "244 s", "81 min 40 s", "36 min 13 s"]
}
