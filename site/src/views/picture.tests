import test_tabs { css, open_tab }
import ../steps { call, fill_of }

test "the gray card waits for a call, and is put away for the next patch" with test_tabs {
  tab = open_tab("/")
  expect tab.is_disabled("Gray card")
  call(tab, "yyyyyr")
  tab.click("Gray card")
  expect fill_of(tab, ".gray-card") == "#a4a4a4ff"
  tab.click("Carry on")
  expect tab.count(css(".gray-card")) == 0 and tab.is_disabled("Gray card")
}

test "stepping closer centers the patch, but never shows past the wall's edge" {
  patches = Wall {}.mural().patches
  expect close_up(patches[0]) == (-430.0, -98.0)
  expect close_up(patches[1]) == (-560.0, -280.0)
  expect close_up(patches[4]) == (0.0, 0.0)
}

test "the painter can step closer and back" with test_tabs {
  tab = open_tab("/")
  tab.click("Step closer")
  expect tab.attribute(css(".scene"), "style") == "transform: scale(2.4) translate(-430px, -98px);"
  tab.click("Step back")
  expect tab.attribute(css(".scene"), "style") == "transform: scale(1) translate(0px, 0px);"
}
