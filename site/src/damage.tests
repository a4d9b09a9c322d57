// What painters keep, and what they're told, when a save is damaged.
import json
import random
import test_tabs { BrowserTab, css, open_tab, wait }
import ./steps {
  add_painter, all_stored, ana_and_ben, botch, call, chosen_bucket, crew_of, edit_save,
  match_harbor, saved_text, scoop, switch_to, text_of, warnings,
}
import ./drill/progress { Progress }

with test_tabs

const sample: Str = embed "old_saves/blue_rescue.json"

test "a save that's damaged, or that breaks a rule, isn't loaded" {
  (sound, damaged) = each(
    (`{`, `[`),
    (`"stage":"missed"`, `"stage":"matched"`),
    (`"answer":{"white":0`, `"answer":{"white":9`),
    (`"called"`, `"dumped"`),
    (`"patch":0`, `"patch":1`),
  )

  tab = open_tab("/")
  call(tab, "b")
  _ = edit_save(tab, sound, damaged)
  tab.reload()
  expect tab.is_visible("Match the sun") and tab.is_visible("0 of 24 scoops")
}

fn is_warned(tab: BrowserTab) -> Bool { tab.has_text(css("body"), "couldn't be read") }

test "a painter is told when their save couldn't be read, and it's set aside" {
  tab = open_tab("/")
  botch(tab, "y")
  expect not is_warned(tab)
  damaged = edit_save(tab, `"patch":1`, `"patch";1`)

  // A tab that's already open goes on from the last save that it could read.
  (is_reloaded, title) = each((true, "Match the sun"), (false, "Match the whale"))
  if is_reloaded { tab.reload() }
  wait(1m)
  scoop(tab, "y")
  expect tab.is_visible(title) and tab.is_visible("1 of 24 scoops")
  expect is_warned(tab) and tab.stored(:local, "progress.unread") == damaged
}

test "wherever a save is damaged, it's either loaded or the painter is told" {
  set_time_limit(120s)
  tab = open_tab("/")
  var rng = random.new(1)
  for _ in 0..100 {
    at = rng.below(sample.size)
    damaged = "{sample[..at]}{rng.below(10)}{sample[at + 1..]}"
    tab.store(:local, "progress", damaged)
    expect is_warned(tab) == (json.try_decode<Progress>(damaged) is none)

    if is_warned(tab) { tab.click("Dismiss") }
    tab.store(:local, "progress", sample)
    wait(1s)
  }
}

// The sun and the whale are matched, and the tree's bucket has one white.
fn begin_the_tree() -> BrowserTab {
  tab = open_tab("/")
  match_harbor(tab, 2)
  scoop(tab, "w")
  tab
}

fn warning_that(news: Str) -> List<Text> {
  [
    "Some of Painter 1's saved progress couldn't be read. {news} Their next move will replace that save.",
  ]
}

fn logbook_rounds(tab: BrowserTab) -> Text { text_of(tab, "tbody tr > :nth-child(-n + 2)") }

test "a round that doesn't fit is lost alone, and the next move sets the damaged text aside" {
  tab = begin_the_tree()
  damaged = edit_save(tab, `"patch":2`, `"patch":3`)
  for _ in 0..2 {
    tab.reload()
    expect tab.is_visible("Match the tree") and tab.is_visible("0 of 24 scoops")
    expect tab.is_visible("The Harbor · 2 of 6 patches painted")
    expect warnings(tab) == warning_that("The bucket was lost.")
  }

  tab.click("Logbook")
  expect text_of(tab, ".stats dd") == "2 of 2 | 2 | 0" and saved_text(tab) == damaged
  tab.click("Wall")
  scoop(tab, "y")
  expect tab.stored(:local, "progress.unread") == damaged
  tab.reload()
  expect not is_warned(tab)
    and tab.is_visible("Match the tree")
    and tab.is_visible("1 of 24 scoops")
}

test "a logbook entry that's damaged is lost alone" {
  (sound, damaged) = each(
    (`"sun"`, `"nonsense"`),
    (`"dumped":0,"slips":[]},`, `"dumped":-1,"slips":[]},`),
    (`"dumped":0,"slips":[]},`, `"dumped":9223372036854775807,"slips":[]},`),
  )

  tab = begin_the_tree()
  _ = edit_save(tab, sound, damaged)
  tab.reload()
  expect tab.count(css(".today")) == 2 and text_of(tab, `[aria-label="Add white"] .count`) == "1"
  expect warnings(tab) == warning_that("Part of the logbook was lost.")
  tab.click("Logbook")
  expect logbook_rounds(tab) == "Whale | 2"
}

test "a damaged wall takes its round with it, and leaves the logbook" {
  tab = begin_the_tree()
  _ = edit_save(tab, `"number":0`, `"number":30`)
  tab.reload()
  expect tab.is_visible("Match the sun") and tab.is_visible("The Harbor · 0 of 6 patches painted")
  expect warnings(tab) == warning_that("The wall and the bucket were lost.")
  tab.click("Logbook")
  expect text_of(tab, ".stats dd") == "2 of 2 | 2 | 0"
}

test "a damaged choice of size is lost alone, and the painter is told" {
  tab = begin_the_tree()
  tab.click("Small bucket")
  _ = edit_save(tab, `"small"`, `"smell"`)
  tab.reload()
  expect tab.is_visible("Match the tree") and tab.is_visible("1 of 24 scoops")
  expect chosen_bucket(tab) == "Big bucket"
  expect warnings(tab) == warning_that("The choice of size was lost.")
}

test "the entries that are kept still show their habits" {
  tab = open_tab("/")
  for letters in ["y", "bb", "bb"] { botch(tab, letters) }
  _ = edit_save(tab, `"sun"`, `"nonsense"`)
  tab.reload()
  expect text_of(tab, "[data-fault=blue] .badge") == "Habit"
  expect tab.attribute(css("[data-fault=blue] .marks"), "aria-label") == "2 of the last 2"
}

test "an open tab loses nothing of its last good save, and doesn't say that it has" {
  tab = begin_the_tree()
  damaged = edit_save(tab, `"number":0`, `"number":30`)
  expect warnings(tab).size == 1 and not warnings(tab)[0].contains("lost")
  scoop(tab, "y")
  expect tab.stored(:local, "progress.unread") == damaged
  tab.reload()
  expect tab.is_visible("Match the tree") and tab.is_visible("2 of 24 scoops")
}

test "tabs that have read no good save follow a damaged one, and then each other" {
  first = open_tab("/")
  first.store(:local, "progress", sample.replace(`"sun"`, `"nonsense"`))
  second = open_tab("/")
  for tab in [first, second] { expect tab.is_visible("Rescue the cloud") }

  scoop(first, "w")
  scoop(second, "w")
  for tab in [first, second] {
    expect text_of(tab, ".can .count") == "10 | 2 | 1"
    expect warnings(tab) == warning_that("Part of the logbook was lost.")
  }
}

test "rounds whose numbers don't rise are numbered afresh, and the next one ends" {
  number = each("1", "9223372036854775807")
  tab = begin_the_tree()
  _ = edit_save(tab, `"number":2`, "\"number\":{number}")
  tab.reload()
  tab.click("Logbook")
  expect logbook_rounds(tab) == "Whale | 2 | Sun | 1"
  expect warnings(tab) == warning_that("The logbook's rounds were numbered afresh.")

  tab.click("Wall")
  call(tab, "wyyyyb")
  expect tab.is_visible("It's a match!")
  tab.click("Logbook")
  expect logbook_rounds(tab) == "Tree | 3 | Whale | 2 | Sun | 1"
}

test "damage to Ana's logbook costs Ben nothing, and she's warned by name" {
  tab = ana_and_ben()
  bens_screen = tab.screen()
  _ = edit_save(tab, `"sun"`, `"nonsense"`)
  tab.click("Crew")
  tab.reload()
  expect tab.screen() == bens_screen

  news = "Some of Ana's saved progress couldn't be read. Part of the logbook was lost. "
    + "Their next move will replace that save."
  expect crew_of(tab) == ["Ana | No habit | 0 of 1 | 0 | 0", "Ben | No habit | 2 of 2 | 1 | 2"]
  expect text_of(tab, ".alert") == news

  switch_to(tab, "Ana")
  expect warnings(tab) == [news] and tab.is_visible("The Harbor · 2 of 6 patches painted")
  expect tab.is_visible("Rescue the tree") and text_of(tab, ".can .count") == "2 | 4 | 2"
  tab.click("Logbook")
  expect logbook_rounds(tab) == "Whale | 2"
}

test "a painter whose text is cut off starts afresh alone, and only their own move replaces it" {
  tab = ana_and_ben()
  bens_screen = tab.screen()
  first_half = saved_text(tab)[..saved_text(tab).size / 2]
  tab.store(:local, "progress", first_half)
  tab.reload()
  expect tab.screen() == bens_screen
  tab.click("Carry on")
  expect crew_of(tab) == ["Ana | No habit | 0 of 0 | 0 | 0", "Ben | No habit | 2 of 2 | 1 | 2"]
  expect saved_text(tab) == first_half

  switch_to(tab, "Ana")
  expect warnings(tab)[0].starts_with("Ana's saved progress couldn't be read")
  scoop(tab, "y")
  expect tab.stored(:local, "progress.unread") == first_half
}

test "whichever text is damaged or missing, Ben has all that he had unless it's his" {
  tab = ana_and_ben()
  for key, text in all_stored(tab) {
    if key.contains("/") { continue }
    for damaged in [none, some(""), some("[]"), text?.replace("Ana", "Ben")] {
      tab.store(:local, key, damaged)
      tab.reload()
      expect crew_of(tab).last() == "Ben | No habit | 2 of 2 | 1 | 2"
    }

    tab.store(:local, key, text)
  }
}

test "a painter whose name is lost or taken keeps their progress, and is told their new name" {
  tab = ana_and_ben()
  label = tab.stored(:local, "name") else panic("Ana has no name")
  tab.store(:local, "name", each(label[..8], label.replace("Ana", "ben")[..]))
  tab.reload()
  expect crew_of(tab)
    == ["Painter 1 | Overdoing the blue | 0 of 2 | 0 | 0", "Ben | No habit | 2 of 2 | 1 | 2"]

  switch_to(tab, "Painter 1")
  expect warnings(tab)
    == ["A saved name couldn't be read or was taken, so that painter is now Painter 1."]
  scoop(tab, "w")
  tab.reload()
  expect not is_warned(tab) and text_of(tab, ".turn") == "Painter 1's turn"
}

test "a stand-in name stays when the others' names change" {
  tab = open_tab("/")
  add_painter(tab, "Ben")
  for key in tab.stored_keys(:local) {
    if key.starts_with("name/") { tab.store(:local, key, none) }
  }

  expect text_of(tab, ".turn") == "Painter 2's turn" and is_warned(tab)
  if each(false, true) {
    steps.rename(tab, "Painter 1", "Ana")
  } else {
    steps.remove(tab, "Painter 1")
  }

  tab.reload()
  expect text_of(tab, ".turn") == "Painter 2's turn"
}

test "however wild Ana's save is, the page opens for Ben and lists them both" {
  set_time_limit(120s)
  tab = ana_and_ben()
  var texts: List<Text> = [
    "[".repeat(50_000) + "]".repeat(50_000),
    sample.replace(`"sun"`, "[".repeat(20_000) + "]".repeat(20_000)),
    sample.replace(`"sun"`, `"\ud800"`),
    sample.replace(`"dumped":0`, `"dumped":9223372036854775807`),
    sample.replace(`"coat":{"white":0,"yellow":5,"red":1`, `"coat":{"white":0,"yellow":0,"red":0`),
  ]
  var rng = random.new(2)
  for _ in 0..30 {
    at = rng.below(sample.size)
    texts.push("{sample[..at]}{rng.below(10)}{sample[at + 1..]}")
  }

  for text in texts {
    tab.store(:local, "progress", text)
    tab.reload()
    expect tab.is_visible("It's a match!") and warnings(tab).is_empty()
    listed = crew_of(tab)
    expect listed[0].starts_with("Ana |") and listed[1..] == ["Ben | No habit | 2 of 2 | 1 | 2"]
  }
}

test "a painter whose name and progress are both damaged gets one warning" {
  tab = open_tab("/")
  match_harbor(tab, 1)
  tab.store(:local, "progress", "[]", is_heard: false)
  tab.store(:local, "name", "x", is_heard: false)
  tab.reload()
  expect warnings(tab) == [
    "A saved name couldn't be read or was taken, so that painter is now Painter 1. "
      + "Some of Painter 1's saved progress couldn't be read. "
      + "The logbook, the wall and the bucket were lost. Their next move will replace that save.",
  ]

  scoop(tab, "y")
  expect tab.stored(:local, "progress.unread") == "[]"
  tab.reload()
  expect tab.is_visible("1 of 24 scoops") and warnings(tab).is_empty()
}
