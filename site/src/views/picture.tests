import json
import test_tabs { css, open_tab }
import ../drill/progress { Progress }
import ../steps { call, fill_of }

test "the gray card waits for a call, and is put away for the next patch" with test_tabs {
  tab = open_tab("/")
  expect tab.is_disabled("Gray card")
  call(tab, "yyyyyr")
  tab.click("Gray card")
  expect fill_of(tab, ".gray-card") == "#a4a4a4ff"
  tab.click("Carry on")
  expect tab.count(css(".gray-card")) == 0 and tab.is_disabled("Gray card")
}

test "stepping closer centers the patch, but never shows past the wall's edge" {
  patches = Wall {}.mural().patches
  expect close_up(patches[0]) == (-430.0, -98.0)
  expect close_up(patches[1]) == (-560.0, -280.0)
  expect close_up(patches[4]) == (0.0, 0.0)
}

test "the painter can step closer and back" with test_tabs {
  tab = open_tab("/")
  tab.click("Step closer")
  expect tab.attribute(css(".scene"), "style") == "transform: scale(2.4) translate(-430px, -98px);"
  tab.click("Step back")
  expect tab.attribute(css(".scene"), "style") == "transform: scale(1) translate(0px, 0px);"
}

test "a mural that has come round again is drawn in its new shades" with test_tabs {
  var veteran = Progress()
  while veteran.wall.number < 3 {
    for can in veteran.round.job.answer.scoops() { veteran.play(:scoop(can)) }
    veteran.play(:call)
    veteran.play(:next)
  }

  tab = open_tab("/")
  tab.store(:local, "progress", json.encode(veteran))
  expect fill_of(tab, "[data-motif=sun] .yesterday") == "#e44b2cff"
  call(tab, "yyyyyrrr")
  expect fill_of(tab, "[data-motif=sun] .today") == "#e44b2cff" and tab.is_visible("It's a match!")
}
