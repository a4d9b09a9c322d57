import json
import random
import test_tabs { open_tab }
import ../drill/progress { Move, Progress }
import ../paint/pigment { Can }
import ../steps { call, saved_text, scoop, text_of }

with test_tabs

test "hints begin after the first call, and lead to a match" {
  tab = open_tab("/")
  scoop(tab, "yr")
  expect not tab.is_visible("Hint")
  call(tab, "yy")
  tab.click("Hint")
  expect text_of(tab, ".hint") == "A match is 1 scoop away. Try yellow."
  scoop(tab, "y")
  expect text_of(tab, ".hint") == ""
  tab.click("Hint")
  expect text_of(tab, ".hint") == "Stop there. It matches now."
}

test "a hint says when a bucket is past saving" {
  tab = open_tab("/")
  call(tab, "kkbb")
  tab.click("Hint")
  expect text_of(tab, ".hint") == "Nothing that fits can save this bucket. Dump it."
  tab.click("Dump it")
  tab.click("Hint")

  // One white, two yellow and one red just pass, which is shorter than our own recipe.
  expect text_of(tab, ".hint") == "A match is 4 scoops away. Try yellow."
}

test "a tab that catches up on several moves at once drops its hint" {
  tab = open_tab("/")
  call(tab, "yyyr")
  nearly_right = saved_text(tab)
  tab.click("Dump it")
  call(tab, "kkbb")
  tab.click("Hint")
  expect text_of(tab, ".hint") == "Nothing that fits can save this bucket. Dump it."

  tab.store(:local, "progress", nearly_right)
  expect text_of(tab, ".can .count") == "3 | 1" and text_of(tab, ".hint") == ""
}

// A bucket for the sun or the whale, after a miss that was dumped. It has ten scoops of each of
// these cans, since a hint is quick to find when there's little room.
fn second_try(cans: [Can; 2], is_on_whale: Bool) -> Progress {
  var progress = Progress()
  if is_on_whale {
    for move in [Move.scoop(:red), :call, :leave, :next] { progress.play(move) }
  }

  for move in [Move.scoop(:red), :call, :dump] { progress.play(move) }
  for can in cans.flat_map(it => List.filled(10, it)) { progress.play(:scoop(can)) }
  progress
}

test "whatever another tab has done, a hint stays just while its bucket and its patch do" {
  set_time_limit(120s)
  tab = open_tab("/")
  var rng = random.new(1), cans = [Can.white; 2], before = Progress(), times_kept = 0
  for _ in 0..100 {
    cans[rng.below(2)] = Can.all[rng.below(5)]
    now = second_try(cans, rng.below(2) == 0)
    tab.store(:local, "progress", json.encode(now))
    is_same = now.round.mix() == before.round.mix() and now.patch == before.patch
    expect (text_of(tab, ".hint") != "") == is_same

    if is_same { times_kept += 1 } else { tab.click("Hint") }
    before = now
  }

  expect times_kept > 0
}
