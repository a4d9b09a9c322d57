import test_tabs { css, open_tab }
import ../steps { botch, call, follow_hints, scoop, text_of }

with test_tabs

test "overdoing the blue twice brings a blue bucket, which can be rescued" {
  tab = open_tab("/")
  botch(tab, "yyrb")
  expect tab.count(css(".habit .slip")) == 1 and not tab.is_visible("Habit")
  botch(tab, "wbb")
  expect text_of(tab, "[data-fault=blue] .badge") == "Habit"
    and tab.count(css(".habit .clean")) == 4
  expect tab.is_visible("Rescue the tree") and tab.is_visible("Someone overdid the blue")
  expect tab.is_visible("You've done that 2 times lately, so here's one to put right.")
  expect tab.is_disabled("It matches") and tab.is_disabled("Dump it")

  handed = text_of(tab, ".can .count")
  call(tab, "b")
  expect tab.is_visible("There's too much blue in it.")
  tab.click("Dump it")
  expect text_of(tab, ".can .count") == handed

  follow_hints(tab)
  expect tab.is_visible("It's a match!")
  expect text_of(tab, "dt") == "It came with | You added | We'd add"
  expect text_of(tab, ".comparison").starts_with("That's our recipe, scoop for scoop.")
  tab.click("Carry on")
  expect tab.is_visible("Match the boat")
}

test "dumped buckets give away a habit of reaching for black" {
  tab = open_tab("/")
  for (spoiled, right) in [("yyrk", "yyyyyr"), ("wwbk", "wwwwwbb")] {
    scoop(tab, spoiled)
    tab.click("Dump it")
    call(tab, right)
    tab.click("Carry on")
  }

  expect tab.is_visible("Someone reached for black")
}
