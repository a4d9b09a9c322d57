import json
import random
import test_tabs { BrowserTab, css, open_tab, wait }
import ./steps { botch, call, scoop, text_of }

with test_tabs

const sample: Str = embed "old_saves/blue_rescue.json"

test "a reload keeps the wall, the habits and a half-mixed rescue" {
  tab = open_tab("/")
  botch(tab, "bb")
  botch(tab, "bb")
  call(tab, "r")
  scoop(tab, "w")
  before = tab.screen()
  tab.reload()
  expect tab.screen() == before and tab.is_visible("Rescue the tree")
  expect tab.count(css(".today")) == 2
}

test "two tabs share one bucket, and lose none of each other's scoops" {
  (first, second) = (open_tab("/"), open_tab("/"))
  scoop(first, "yyy")
  scoop(second, "r")
  call(first, "yy")
  expect second.is_visible("It's a match!")
  second.click("Carry on")
  expect first.is_visible("Match the whale")
}

test "the drill goes on when nothing more can be saved" {
  tab = open_tab("/")
  scoop(tab, "y")
  tab.set_storage_full(true)
  call(tab, "yyyyr")
  expect tab.is_visible("It's a match!")
}

test "a save that's damaged, or that breaks a rule, isn't loaded" {
  (sound, damaged) = each(
    (`{`, `[`),
    (`"stage":"missed"`, `"stage":"matched"`),
    (`"answer":{"white":0`, `"answer":{"white":9`),
    (`"called"`, `"dumped"`),
    (`"patch":0`, `"patch":1`),
  )

  tab = open_tab("/")
  call(tab, "b")
  text = tab.stored(:local, "progress") else panic("nothing was saved")
  expect text.contains(sound)
  tab.store(:local, "progress", text.replace(sound, damaged))
  tab.reload()
  expect tab.is_visible("Match the sun") and tab.is_visible("0 of 24 scoops")
}

fn is_warned(tab: BrowserTab) -> Bool { tab.has_text(css("body"), "couldn't be read") }

test "a painter is told when their save couldn't be read, and it's set aside" {
  tab = open_tab("/")
  botch(tab, "y")
  sound = tab.stored(:local, "progress") else panic("nothing was saved")
  expect not is_warned(tab)

  damaged = sound.replace(`"patch":1`, `"patch":2`)
  tab.store(:local, "progress", damaged)

  // A tab that's already open goes on from the last save that it could read.
  (is_reloaded, title) = each((true, "Match the sun"), (false, "Match the whale"))
  if is_reloaded { tab.reload() }
  wait(1m)
  scoop(tab, "y")
  expect tab.is_visible(title) and tab.is_visible("1 of 24 scoops")
  expect is_warned(tab) and tab.stored(:local, "progress.unread") == damaged
}

test "wherever a save is damaged, it's either loaded or the painter is told" {
  set_time_limit(120s)
  tab = open_tab("/")
  var rng = random.new(1)
  for _ in 0..100 {
    at = rng.below(sample.size)
    damaged = "{sample[..at]}{rng.below(10)}{sample[at + 1..]}"
    tab.store(:local, "progress", damaged)
    expect is_warned(tab) == (json.try_decode<Progress>(damaged) is none)

    if is_warned(tab) { tab.click("Dismiss") }
    tab.store(:local, "progress", sample)
    wait(1s)
  }
}
