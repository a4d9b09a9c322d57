import test_tabs { css, open_tab }
import ../steps {
  add_painter, all_stored, ana_and_ben, call, crew_of, remove, rename, scoop, switch_to, text_of,
}

with test_tabs

test "a new browser has one painter, with nothing done yet" {
  expect crew_of(open_tab("/")) == ["Painter 1 | No habit | 0 of 0 | 0 | 0"]
}

test "each painter is listed with their own habits and totals" {
  tab = ana_and_ben()
  expect crew_of(tab)
    == ["Ana | Overdoing the blue | 0 of 2 | 0 | 0", "Ben | No habit | 2 of 2 | 1 | 2"]
  expect text_of(tab, "tr:has(.badge.primary) .name") == "Ben"
}

test "a painter comes back to their bucket, and starting over erases nobody else" {
  tab = ana_and_ben()
  switch_to(tab, "Ana")
  for _ in 0..2 {
    expect text_of(tab, ".turn") == "Ana's turn" and tab.is_visible("Rescue the tree")
    expect text_of(tab, ".can .count") == "2 | 4 | 2"
    tab.reload()
  }

  for label in ["Logbook", "Start over"] { tab.click(label) }
  expect tab.has_text(css("dialog"), "Start Ana over?")
  tab.click("Erase it all")
  expect tab.is_visible("Match the sun") and tab.is_visible("0 of 24 scoops")
  expect crew_of(tab) == ["Ana | No habit | 0 of 0 | 0 | 0", "Ben | No habit | 2 of 2 | 1 | 2"]
}

test "a switch leaves no hint or gray card, even between two buckets that are alike" {
  tab = open_tab("/")
  call(tab, "y")
  add_painter(tab, "Ben")
  call(tab, "y")
  for name in ["Painter 1", "Ben"] {
    for label in ["Hint", "Gray card"] { tab.click(label) }
    expect tab.count(css(".hint, .gray-card")) == 2
    switch_to(tab, name)
    expect tab.count(css(".hint, .gray-card")) == 0 and tab.is_visible("1 of 24 scoops")
  }
}

test "a name that's refused gets its reason, and adds or renames nobody" {
  (name, reason) = each(
    (" ana ", "Another painter already has that name."),
    ("   ", "A name needs at least one character that isn't a space."),
    ("abcdefghijklmnopqrstu", "A name can have at most 20 characters."),
  )

  tab = open_tab("/")
  rename(tab, "Painter 1", "Ana")
  add_painter(tab, "Ben")
  before = all_stored(tab)
  if each(false, true) { add_painter(tab, name) } else { rename(tab, "Ben", name) }
  expect text_of(tab, ".refusal") == reason and all_stored(tab) == before
  expect text_of(tab, ".name") == "Ana | Ben" and text_of(tab, ".turn") == "Ben's turn"
}

test "typing a name scoops nothing and calls nothing, and the keys work again afterward" {
  tab = open_tab("/")
  scoop(tab, "y")
  before = tab.stored(:local, "progress")
  tab.click("Crew")
  tab.type("New painter's name", "Kimberly W")
  tab.press("enter")
  expect text_of(tab, ".turn") == "Kimberly W's turn" and tab.is_visible("0 of 24 scoops")
  tab.press("y")
  expect tab.is_visible("1 of 24 scoops") and tab.stored(:local, "progress") == before
}

test "twelve painters stay in the order that they were added, and a thirteenth is refused" {
  tab = open_tab("/")
  for letter in "KJIHGFEDCBAZ".chars { add_painter(tab, "{letter}") }
  expect text_of(tab, ".refusal") == "A crew can have at most 12 painters. Remove one first."
  tab.reload()
  tab.click("Crew")
  expect tab.texts(css(".name")).join("") == "Painter 1KJIHGFEDCBA"
}

test "a painter can change their own capitals, but not take another's name" {
  tab = ana_and_ben()
  rename(tab, "Ben", "ANA")
  expect text_of(tab, ".refusal") == "Another painter already has that name."
  tab.click("Cancel")
  rename(tab, "Ana", " ANA ")
  expect tab.count(css("dialog")) == 0 and text_of(tab, ".turn") == "Ben's turn"
  tab.reload()
  expect crew_of(tab)
    == ["ANA | Overdoing the blue | 0 of 2 | 0 | 0", "Ben | No habit | 2 of 2 | 1 | 2"]
}

test "a painter is removed only after a yes, and leaves nothing behind" {
  tab = open_tab("/")
  tab.store(:local, "progress", "damaged")
  scoop(tab, "y")
  add_painter(tab, "Ben")
  before = all_stored(tab)
  for label in ["Crew", "Remove Painter 1"] { tab.click(label) }
  expect tab.has_text(css("dialog"), "Remove Painter 1?")
  tab.click("Cancel")
  expect all_stored(tab) == before and before.has("progress.unread")

  remove(tab, "Painter 1")
  expect text_of(tab, ".name") == "Ben" and text_of(tab, ".turn") == "Ben's turn"
  expect tab.is_disabled("Remove Ben")
  expect tab.stored_keys(:local).map(key => "{key.cut_last('/').0}")
    == ["name/1", "progress/1", "turn"]
}

test "after a tab's own painter is removed, it's nobody's turn until someone is chosen" {
  tab = open_tab("/")
  add_painter(tab, "Ben")
  remove(tab, "Ben")
  expect text_of(tab, ".turn") == "Nobody's turn"
  for label in ["Wall", "Habits", "Logbook"] { expect tab.is_disabled(label) }

  if each(false, true) { tab.reload() } else { switch_to(tab, "Painter 1") }
  expect text_of(tab, ".turn") == "Painter 1's turn" and tab.is_visible("Match the sun")
}
