import test_tabs { css, open_tab }

with test_tabs

test "the wall starts with six patches, each half painted" {
  tab = open_tab("/")
  expect tab.count(css(".yesterday")) == 6 and tab.count(css(".chalk")) == 6
}
