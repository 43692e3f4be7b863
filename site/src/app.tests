import test_tabs { css, open_tab }

test "the first town is drawn" with test_tabs {
  tab = open_tab("/")
  expect tab.count(css(".square")) == 28 and tab.count(css(".house")) == 1
}
