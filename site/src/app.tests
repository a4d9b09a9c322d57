import test_tabs { css, open_tab }
import ./steps { botch, call, fill_of, harbor_recipes, scoop, text_of }

with test_tabs

test "the page opens on six half-painted patches and an empty bucket" {
  tab = open_tab("/")
  expect tab.count(css(".yesterday")) == 6 and tab.count(css(".chalk")) == 6
  expect tab.is_visible("Match the sun") and tab.is_visible("0 of 24 scoops")
  expect tab.is_disabled("It matches") and tab.is_disabled("Dump it")
}

test "the first patch goes just as README.md shows" {
  tab = open_tab("/")
  expect tab.is_visible("Match the sun")
  call(tab, "yr")
  expect text_of(tab, ".headline > *")
    == "Too dark, too red and too vivid | 7.9 points off. A match is within 2.5."
  for (hint, letter) in [
    ("A match is 2 scoops away. Try white.", "w"),
    ("A match is 1 scoop away. Try yellow.", "y"),
  ] {
    tab.click("Hint")
    expect text_of(tab, ".hint") == hint
    scoop(tab, letter)
  }

  tab.click("It matches")
  expect tab.is_visible("It's a match!") and tab.count(css(".trail circle")) == 4
  expect text_of(tab, ".amounts") == "1 white, 2 yellow, 1 red | 5 yellow, 1 red"
  tab.click("Carry on")
  expect tab.is_visible("Match the whale")
}

test "every screen says whose turn it is" {
  tab = open_tab("/")
  for label in ["Habits", "Logbook", "Crew", "Wall"] {
    tab.click(label)
    expect text_of(tab, ".turn") == "Painter 1's turn"
  }
}

test "the bucket shows the mixture, in whatever order it was scooped" {
  tab = open_tab("/")
  scoop(tab, each("yyyb", "byyy", "ybyy"))
  expect fill_of(tab, ".paint") == "#579d2bff"
  expect text_of(tab, ".can .count") == "3 | 1" and tab.is_visible("4 of 24 scoops")
  expect tab.count(css(".slots .filled")) == 4
}

test "a match stays on the wall, and the next patch starts empty" {
  tab = open_tab("/")
  call(tab, "yyyyyr")
  expect not tab.is_visible("Add red")
  tab.click("Carry on")
  expect fill_of(tab, "[data-motif=sun] .today") == fill_of(tab, "[data-motif=sun] .yesterday")
  expect tab.is_visible("Match the whale") and tab.is_visible("0 of 24 scoops")
  expect tab.is_visible("The Harbor · 1 of 6 patches painted")
}

test "a miss is on the wall only until the next scoop" {
  tab = open_tab("/")
  call(tab, "yyyb")
  expect fill_of(tab, "[data-motif=sun] .today") == "#579d2bff"
  expect tab.is_disabled("It matches")
  scoop(tab, "r")
  expect tab.count(css(".today")) == 0
}

test "a full bucket takes no more until it's dumped" {
  tab = open_tab("/")
  scoop(tab, "w".repeat(24))
  expect tab.is_disabled("Add red") and not tab.is_disabled("It matches")
  tab.click("Dump it")
  expect tab.is_visible("0 of 24 scoops") and not tab.is_disabled("Add red")
}

test "a finished wall is scored, and leads to the next mural" {
  tab = open_tab("/")
  botch(tab, "y")
  for letters in harbor_recipes[1..5] {
    call(tab, letters)
    expect text_of(tab, ".finished") == ""
    tab.click("Carry on")
  }

  call(tab, harbor_recipes[5])
  expect text_of(tab, ".finished > *")
    == "The Harbor is finished! | You matched 5 of its 6 patches."
  expect tab.count(css(".today")) == 6 and tab.count(css(".tape")) == 0
  tab.click("Carry on")
  expect tab.is_visible("The Garden · 0 of 6 patches painted") and tab.count(css(".today")) == 0
  expect tab.count(css("[data-motif=tulip] .tape")) == 4
}

test "a double click doesn't skip the recipes" {
  tab = open_tab("/")
  scoop(tab, "y")
  tab.double_click("It matches")
  tab.double_click("Leave the seam")
  expect tab.is_visible("Our recipe")
  tab.double_click("Carry on")
  expect tab.is_visible("Match the whale")
}

test "clicking at random breaks nothing" {
  set_time_limit(120s)
  open_tab("/").run_random_steps(80)
}
