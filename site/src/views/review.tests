import test_tabs { css, open_tab }
import ../steps { botch, call, scoop, text_of }

with test_tabs

test "our recipe is a secret until the round is over" {
  tab = open_tab("/")
  call(tab, "yr")
  expect not tab.is_visible("Our recipe")
  tab.click("Leave the seam")
  expect text_of(tab, "dt") == "Your recipe | Our recipe"
  expect text_of(tab, ".amounts") == "1 yellow, 1 red | 5 yellow, 1 red"
  expect tab.count(css(".scoops i")) == 8
  expect tab.count(css(".comparison")) == 0
}

test "the comparison counts extra scoops, needless cans and dumped paint" {
  tab = open_tab("/")
  scoop(tab, "bbk")
  tab.click("Dump it")
  call(tab, "wyyyyyyyrr")
  expect text_of(tab, ".comparison")
    == "You used 4 scoops more than we did. We did without white. You also dumped 3 scoops."
}

test "the trail drops into the band at the first scoop that would have passed" {
  tab = open_tab("/")
  call(tab, "yryyyy")
  expect text_of(tab, ".comparison") == "That's our recipe, scoop for scoop."
  expect tab.attribute(css(".trail"), "aria-label") == "Points off: 25.7, 7.9, 5.2, 3.1, 1.4, 0.0"

  heights = [1, 4, 5, 6].filter_map(n => tab.attribute(css(".trail circle:nth-of-type({n})"), "cy"))
  expect heights == ["19.1", "53.7", "59.7", "72"]
  expect tab.attribute(css(".trail rect"), "y") == "55.5"
}

test "a rescue compares only what was added" {
  tab = open_tab("/")
  tab.click("Habits")
  tab.click("Rescue a bucket from blue")
  expect tab.count(css(".slots .filled")) == 10
  call(tab, "w".repeat(11))
  expect text_of(tab, ".amounts") == "4 white, 6 blue | 11 white | 8 white"
  expect text_of(tab, ".comparison") == "You used 3 scoops more than we did."
}

test "a match by another recipe may use as much paint, or less" {
  tab = open_tab("/")
  call(tab, "wyyr")
  expect text_of(tab, ".comparison") == "You used 2 scoops less than we did. We did without white."
  tab.click("Carry on")
  botch(tab, "w")
  call(tab, "wwwyyyb")
  expect text_of(tab, ".comparison") == "You used as much paint as we did."
}

test "after a seam, amounts aren't compared, but needless cans and dumped paint are still told" {
  tab = open_tab("/")
  scoop(tab, "k")
  tab.click("Dump it")
  call(tab, "b".repeat(each(2, 6, 9)))
  tab.click("Leave the seam")
  expect text_of(tab, ".comparison") == "We did without blue. You also dumped 1 scoop."
}
