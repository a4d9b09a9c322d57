import test_tabs { BrowserTab, css, open_tab }
import ../steps { botch, call, crew_of, follow_hints, scoop, text_of }

with test_tabs

test "overdoing the blue twice brings a blue bucket, which can be rescued" {
  tab = open_tab("/")
  botch(tab, "yyrb")
  expect tab.count(css(".habit .slip")) == 1 and not tab.is_visible("Habit")
  botch(tab, "wbb")
  expect text_of(tab, "[data-fault=blue] .badge") == "Habit"
    and tab.count(css(".habit .clean")) == 4
  expect tab.is_visible("Rescue the tree") and tab.is_visible("Someone overdid the blue")
  expect tab.is_visible("You've done that 2 times lately, so here's one to put right.")
  expect tab.is_disabled("It matches") and tab.is_disabled("Dump it")

  handed = text_of(tab, ".can .count")
  call(tab, "b")
  expect tab.is_visible("There's too much blue in it.")
  tab.click("Dump it")
  expect text_of(tab, ".can .count") == handed

  follow_hints(tab)
  expect tab.is_visible("It's a match!")
  expect text_of(tab, "dt") == "It came with | You added | We'd add"
  expect text_of(tab, ".comparison").starts_with("That's our recipe, scoop for scoop.")
  tab.click("Carry on")
  expect tab.is_visible("Match the boat")
}

test "dumped buckets give away a habit of reaching for black" {
  tab = open_tab("/")
  for (spoiled, right) in [("yyrk", "yyyyyr"), ("wwbk", "wwwwwbb")] {
    scoop(tab, spoiled)
    tab.click("Dump it")
    call(tab, right)
    tab.click("Carry on")
  }

  expect tab.is_visible("Someone reached for black")
}

fn dump_black_and_leave_blue(tab: BrowserTab) {
  scoop(tab, "kk")
  tab.click("Dump it")
  botch(tab, "bb")
}

test "a painter with two habits is handed a rescue from each in turn" {
  tab = open_tab("/")
  for _ in 0..2 { dump_black_and_leave_blue(tab) }
  expect crew_of(tab).size == 1 and text_of(tab, "tbody tr > :nth-child(5)") == "4"
  expect text_of(tab, ".habits .badge") == "Overdoing the blue | Reaching for black"

  tab.click("Wall")
  expect tab.is_visible("Rescue the tree") and tab.is_visible("Someone overdid the blue")
  botch(tab, "k")
  expect tab.is_visible("Match the boat")
  dump_black_and_leave_blue(tab)
  expect tab.is_visible("Rescue the cloud") and tab.is_visible("Someone reached for black")
}
