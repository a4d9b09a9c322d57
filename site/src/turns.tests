// Several tabs on one crew.
import test_tabs { BrowserTab, css, open_tab }
import ./steps {
  add_painter, all_stored, ana_and_ben, botch, call, crew_of, remove, rename, scoop, switch_to,
  text_of,
}

with test_tabs

test "two tabs share one bucket, and lose none of each other's scoops" {
  (first, second) = (open_tab("/"), open_tab("/"))
  scoop(first, "yyy")
  scoop(second, "r")
  call(first, "yy")
  expect second.is_visible("It's a match!")
  second.click("Carry on")
  expect first.is_visible("Match the whale")
}

test "a switch in one tab doesn't change whose bucket another scoops into" {
  first = ana_and_ben()
  second = open_tab("/")
  expect text_of(second, ".turn") == "Ben's turn"
  switch_to(second, "Ana")

  first.click("Carry on")
  scoop(first, "y")
  expect text_of(first, ".turn") == "Ben's turn" and first.is_visible("Match the tree")
  expect text_of(first, ".can .count") == "1"
  expect second.is_visible("Rescue the tree") and text_of(second, ".can .count") == "2 | 4 | 2"

  // Ben moved last, but Ana was chosen last.
  first.reload()
  expect text_of(first, ".turn") == "Ana's turn"
}

test "a tab whose painter is removed makes no move, even for a new one of the same name" {
  first = ana_and_ben()
  first.click("Carry on")
  second = open_tab("/")
  remove(second, "Ben")
  add_painter(second, "Ben")

  before = all_stored(first)
  first.press("y")
  expect first.is_visible("Your crew") and text_of(first, ".turn") == "Nobody's turn"
  expect all_stored(first) == before and second.is_visible("0 of 24 scoops")
  expect crew_of(first)[1] == "Ben | No habit | 0 of 0 | 0 | 0"

  remove(second, "Ben")
  expect first.is_disabled("Remove Ana") and second.is_disabled("Remove Ana")
}

test "a tab that missed its painter's removal doesn't bring them back" {
  tab = open_tab("/")
  add_painter(tab, "Ben")
  scoop(tab, "y")
  for key in tab.stored_keys(:local) {
    if key.contains("/") { tab.store(:local, key, none, is_heard: false) }
  }

  before = all_stored(tab)
  scoop(tab, "y")
  expect tab.is_visible("Your crew") and all_stored(tab) == before
}

test "a tab that missed a scoop doesn't lose it" {
  tab = open_tab("/")
  scoop(tab, "y")
  one_yellow = tab.stored(:local, "progress")
  scoop(tab, "rr")
  tab.store(:local, "progress", one_yellow, is_heard: false)
  scoop(tab, "w")
  expect text_of(tab, ".can .count") == "1 | 1"
}

fn two_tabs_on_ben() -> (BrowserTab, BrowserTab) {
  first = open_tab("/")
  botch(first, "y")
  add_painter(first, "Ben")
  botch(first, "y")
  (first, open_tab("/"))
}

test "two tabs that each ask to remove one of two painters leave one" {
  (first, second) = two_tabs_on_ben()
  for label in ["Crew", "Remove Painter 1"] { first.click(label) }
  remove(second, "Ben")
  first.click(css("dialog button", text: "Remove"))
  expect first.has_text(css(".toast"), "The only painter can't be removed.")
  expect crew_of(first) == ["Painter 1 | No habit | 0 of 1 | 0 | 0"]
}

test "a yes about a painter who has gone meanwhile touches nobody else" {
  (first, second) = two_tabs_on_ben()
  (screen, question, yes) =
    each(("Logbook", "Start over", "Erase it all"), ("Crew", "Remove Ben", "Remove"))
  for label in [screen, question] { first.click(label) }
  remove(second, "Ben")
  add_painter(second, "Ben")
  botch(second, "y")

  before = all_stored(first)
  first.click(css("dialog button", text: yes))
  expect all_stored(first) == before and text_of(first, ".turn") == "Nobody's turn"
}

test "a name is checked against what other tabs have done while it was typed" {
  (first, second) = two_tabs_on_ben()
  for label in ["Crew", "Rename Ben"] { first.click(label) }
  first.type("Name", "Cy")
  rename(second, "Painter 1", "cy")
  first.click("Save name")
  expect text_of(first, ".refusal") == "Another painter already has that name."

  remove(second, "Ben")
  expect first.count(css("dialog")) == 0 and text_of(first, ".name") == "cy"
}
