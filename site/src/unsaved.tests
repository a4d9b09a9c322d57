// What painters can do, and what they're told, when the browser has no room to save.
import json
import random
import test_tabs { BrowserTab, css, open_tab }
import ./drill/progress { Progress }
import ./steps {
  add_painter, all_stored, botch, call, cut_off, edit_save, match_harbor, remove, rename,
  saved_text, scoop, switch_to, text_of, warnings,
}

with test_tabs

fn warning_for(name: Str) -> Text {
  "{name}'s moves couldn't be saved on this device. They can save to a file from Crew."
}

// It leaves out warnings of damage.
fn unsaved_warnings(tab: BrowserTab) -> List<Text> {
  warnings(tab).filter(text => text.contains("couldn't be saved")).sorted()
}

test "the drill goes on when nothing more can be saved" {
  tab = open_tab("/")
  scoop(tab, "y")
  tab.set_storage_full(true)
  call(tab, "yyyyr")
  expect tab.is_visible("It's a match!")
  expect tab.count(css(".toast"), showing: "Painter 1's moves couldn't be saved on this device.")
    == 1

  tab.set_storage_full(false)
  tab.click("Carry on")
  expect tab.count(css(".toast")) == 0
  tab.reload()
  expect tab.is_visible("Match the whale")
}

test "when nothing more can be saved, painters keep their moves, and nobody is added" {
  tab = open_tab("/")
  add_painter(tab, "Ben")
  tab.set_storage_full(true)
  botch(tab, "y")
  switch_to(tab, "Painter 1")
  scoop(tab, "rr")
  add_painter(tab, "Cy")
  expect text_of(tab, ".refusal") == "This browser wouldn't save that. It may be out of room."
  expect text_of(tab, ".name") == "Painter 1 | Ben"
  switch_to(tab, "Ben")
  expect tab.is_visible("Match the whale") and tab.is_visible("0 of 24 scoops")
}

test "a new name that can't be stored is refused, until there's room" {
  tab = open_tab("/")
  add_painter(tab, "Ben")
  tab.set_storage_full(true)
  rename(tab, "Ben", "Benny")
  expect text_of(tab, ".refusal") == "This browser wouldn't save that. It may be out of room."
  tab.click("Cancel")
  expect text_of(tab, ".name") == "Painter 1 | Ben"

  tab.set_storage_full(false)
  rename(tab, "Ben", "Benny")
  tab.reload()
  expect text_of(tab, ".turn") == "Benny's turn"
}

test "each painter is warned by name, once, until a save of theirs has worked" {
  tab = open_tab("/")
  add_painter(tab, "Ben")
  tab.set_storage_full(true)
  scoop(tab, "y")
  expect unsaved_warnings(tab) == [warning_for("Ben")]
  tab.click(each("OK", "Dismiss"))
  scoop(tab, "y")
  expect unsaved_warnings(tab).is_empty()
  switch_to(tab, "Painter 1")
  expect unsaved_warnings(tab).is_empty()
  scoop(tab, "y")
  expect unsaved_warnings(tab) == [warning_for("Painter 1")]

  tab.set_storage_full(false)
  scoop(tab, "y")
  expect unsaved_warnings(tab).is_empty()
  tab.set_storage_full(true)
  scoop(tab, "y")
  expect unsaved_warnings(tab) == [warning_for("Painter 1")]

  tab.set_storage_full(false)
  scoop(tab, "r")
  tab.reload()
  switch_to(tab, "Painter 1")
  expect text_of(tab, ".can .count") == "3 | 1" and tab.is_visible("4 of 24 scoops")
}

fn dismiss(tab: BrowserTab, name: Str) {
  at = tab.texts(css(".toast")).find_where(text => text.starts_with(warning_for(name)))
    else panic("that painter has no warning")
  tab.click(css(".toast:nth-child({at + 1} of .toast) .toast-dismiss"))
}

// What one tab has told one painter since their progress was last saved.
type Told = nothing | showing | dismissed

test "whatever two tabs do, just the painters whose moves were refused are warned, each once" {
  set_time_limit(120s)
  var rng = random.new(each(1..=8))
  (tabs, names) = ([open_tab("/"), open_tab("/")], ["Ben", "Cy", "Painter 1"])
  for name in names[..2] { add_painter(tabs[0], name) }
  var turns = [1, 2], told = [[Told.nothing; 3]; 2], is_full = false
  for _ in 0..60 {
    side = rng.below(2)
    (tab, own, picked) = (tabs[side], turns[side], rng.below(3))
    match rng.below(8) {
      0 => {
        is_full = picked > 0
        for each_tab in tabs { each_tab.set_storage_full(is_full) }
      }
      1 | 2 => {
        switch_to(tab, names[picked])
        turns[side] = picked
      }
      3 => if told[side][picked] == :showing {
        dismiss(tab, names[picked])
        told[side][picked] = :dismissed
      }
      else => {
        scoop(tab, "y")
        if not is_full {
          for edit by_tab in told { by_tab[own] = :nothing }
        } else if told[side][own] == :nothing {
          told[side][own] = :showing
        }
      }
    }

    for at, each_tab in tabs {
      warned = [0, 1, 2].filter(painter => told[at][painter] == :showing)
      expect unsaved_warnings(each_tab) == warned.map(painter => warning_for(names[painter]))
    }
  }
}

test "a save that the tab didn't hear of still counts as one that worked" {
  tab = open_tab("/")
  scoop(tab, "y")
  one_yellow = saved_text(tab)
  scoop(tab, "r")
  tab.set_storage_full(true)
  scoop(tab, "w")
  if each(false, true) { tab.click("OK") }
  tab.store(:local, "progress", one_yellow, is_heard: false)
  scoop(tab, "w")
  expect unsaved_warnings(tab) == [warning_for("Painter 1")]
}

test "a warning follows its painter's name, and goes with them" {
  tab = open_tab("/")
  add_painter(tab, "Ben")
  tab.set_storage_full(true)
  scoop(tab, "y")
  is_dismissed = each(false, true)
  if is_dismissed { tab.click("OK") }
  tab.set_storage_full(false)
  rename(tab, "Ben", "Benny")
  expect unsaved_warnings(tab) == if is_dismissed { [] } else { [warning_for("Benny")] }
  remove(tab, "Benny")
  expect unsaved_warnings(tab).is_empty()
}

test "another tab's move replaces moves that couldn't be saved, and their warning goes" {
  (first, second) = (open_tab("/"), open_tab("/"))
  for tab in [first, second] { tab.set_storage_full(true) }
  call(first, "yyyyyr")
  expect first.is_visible("It's a match!") and unsaved_warnings(first) == [warning_for("Painter 1")]

  for tab in [first, second] { tab.set_storage_full(false) }
  scoop(second, "w")
  expect first.is_visible("Match the sun") and first.is_visible("1 of 24 scoops")
  expect first.count(css(".toast")) == 0
  first.click("Logbook")
  expect first.is_visible("Finish a patch, and it will be written here.")
}

test "what was salvaged can be played on when nothing more can be saved" {
  tab = open_tab("/")
  match_harbor(tab, 2)
  scoop(tab, "w")
  damaged = edit_save(tab, `"patch":2`, `"patch":3`)
  tab.reload()
  tab.set_storage_full(true)
  call(tab, "wwyyyyb")
  expect tab.is_visible("It's a match!") and saved_text(tab) == damaged
}

// How many characters of keys and values Chromium keeps for a site.
const quota = 5 * 1024 * 1024

// Fills the storage for real, so that a shorter text still fits in a longer one's place.
fn leave_room(tab: BrowserTab, room: Int) {
  var used = "filler".size
  for key, text in all_stored(tab) { used += key.size + (text?.size else 0) }
  tab.store(:local, "filler", "x".repeat(quota - used - room))
}

fn free_storage(tab: BrowserTab) { tab.store(:local, "filler", none) }

test "a damaged save stays in its place until there's room for its copy" {
  tab = open_tab("/")
  call(tab, "yyyyyr")
  damaged = cut_off(saved_text(tab))
  tab.store(:local, "progress", damaged)
  leave_room(tab, 0)
  tab.reload()
  scoop(tab, "y")
  expect tab.is_visible("1 of 24 scoops") and saved_text(tab) == damaged
  expect unsaved_warnings(tab) == [warning_for("Painter 1")]

  free_storage(tab)
  scoop(tab, "y")
  expect tab.stored(:local, "progress.unread") == damaged and unsaved_warnings(tab).is_empty()
  tab.reload()
  expect text_of(tab, `[aria-label="Add yellow"] .count`) == "2" and tab.count(css(".toast")) == 0
}

test "however much room is left, no move loses a damaged save, and none goes unsaved in silence" {
  set_time_limit(120s)
  tab = open_tab("/")
  match_harbor(tab, 1)
  sound = saved_text(tab)
  damaged = each(cut_off(sound), sound.replace(`"sun"`, `"nonsense"`), "[]")
  copy_size = "progress.unread".size + damaged.size
  for room in [0, copy_size - 1, copy_size, copy_size + 2000] {
    // A tab that has read the sound save goes on from it, and one that's reloaded doesn't.
    for is_reloaded in [false, true] {
      tab.store(:local, "progress", sound)
      tab.reload()
      tab.store(:local, "progress", damaged)
      leave_room(tab, room)
      if is_reloaded { tab.reload() }
      tab.press("r")
      is_copied = tab.stored(:local, "progress.unread") == damaged
      is_replaced = saved_text(tab) != damaged
      expect is_copied == (room >= copy_size) and (is_copied or not is_replaced)
      expect unsaved_warnings(tab) == if is_replaced { [] } else { [warning_for("Painter 1")] }

      free_storage(tab)
      tab.press("b")
      expect tab.stored(:local, "progress.unread") == damaged and unsaved_warnings(tab).is_empty()
      expect saved_text(tab).contains(`"added":["red","blue"]`)
      tab.store(:local, "progress.unread", none)
    }
  }
}

test "starting over and removing a painter need no room for a damaged save's copy" {
  tab = open_tab("/")
  call(tab, "yyyyyr")
  add_painter(tab, "Ben")
  switch_to(tab, "Painter 1")
  tab.store(:local, "progress", cut_off(saved_text(tab)))
  tab.click("Dismiss")
  leave_room(tab, 0)
  if each(false, true) {
    remove(tab, "Painter 1")
    expect tab.stored(:local, "progress") is none
  } else {
    for label in ["Logbook", "Start over", "Erase it all"] { tab.click(label) }
    expect saved_text(tab) == json.encode(Progress())
  }

  expect unsaved_warnings(tab).is_empty() and tab.stored(:local, "progress.unread") is none
}
