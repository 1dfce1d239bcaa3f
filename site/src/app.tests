import test_tabs { css, open_tab }

test "the first room has six bare squares that need two layers each" with test_tabs {
  tab = open_tab("/")
  expect tab.count(css(".square")) == 6 and tab.count(css(".missing")) == 12
}
