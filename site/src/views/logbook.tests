import json
import test_tabs { BrowserTab, css, open_tab }
import ../drill/playing
import ../drill/progress { Progress }
import ../paint/recipe { Recipe }
import ../steps { botch, call, scoop, text_of }

with test_tabs

test "an empty logbook says how to fill it" {
  tab = open_tab("/")
  tab.click("Logbook")
  expect tab.is_visible("Finish a patch, and it will be written here.")
  expect text_of(tab, ".stats dd") == "0 of 0 | 0 | 0"
}

test "the logbook lists each round, with the latest first" {
  tab = open_tab("/")
  call(tab, "yr")
  scoop(tab, "kk")
  tab.click("Dump it")
  call(tab, "yyyyyr")
  tab.click("Carry on")
  botch(tab, "wbb")
  call(tab, "wwyyyyb")
  tab.click("Logbook")

  expect text_of(tab, ".stats dd") == "2 of 3 | 1 | 4"
  expect tab.texts(css("tbody :is(th, td)")).chunks(7).map(cells => cells.join(" | ")) == [
    "Tree | 3 | Fresh | 0.0 off | Nothing | 0 | Matched on call 1",
    "Whale | 2 | Fresh | 13.8 off | Too dark, too vivid and too blue | 0 | Seam left",
    "Sun | 1 | Fresh | 7.9 off | Too dark, too red and too vivid | 4 | Matched on call 2",
  ]
}

test "starting over asks first, and then erases the painter's progress" {
  tab = open_tab("/")
  botch(tab, "bb")
  tab.click("Logbook")
  tab.click("Start over")
  tab.click("Cancel")
  expect tab.is_visible("Seam left")

  tab.click("Start over")
  tab.click("Erase it all")
  expect tab.is_visible("Match the sun")
  tab.reload()
  expect tab.is_visible("Match the sun") and tab.count(css(".today, .slip")) == 0
}

test "with an empty logbook, only a painter who has chosen or holds the small bucket can start over" {
  (held, chosen) = (each("Big bucket", "Small bucket"), each("Big bucket", "Small bucket"))
  tab = open_tab("/")
  for label in [held, "Add red", chosen, "Logbook"] { tab.click(label) }
  expect tab.is_disabled("Start over") == (held == "Big bucket" and chosen == "Big bucket")
}

test "the logbook lists a hundred rounds, though a habit rests on older ones" {
  set_time_limit(120s)
  var progress = Progress()
  for _ in 0..2 { playing.botch(edit progress, Recipe { blue: 2 }) }
  for _ in 0..100 {
    progress.play(:practice(:blue))
    playing.call_with(edit progress, Recipe { black: 2 })
    progress.play(:leave)
  }

  tab = open_tab("/")
  tab.store(:local, "progress", json.encode(progress))
  tab.click("Logbook")
  expect text_of(tab, ".stats dd") == "0 of 100 | 0 | 0"
  tab.click("Habits")
  expect tab.attribute(css("[data-fault=blue] .marks"), "aria-label") == "2 of the last 2"
  expect tab.count(css(".eye")) == 0
}

// Two seams, a match, and then a rescue from black that's made worse and left.
fn open_four_rounds() -> BrowserTab {
  tab = open_tab("/")
  call(tab, "yr")
  tab.click("Leave the seam")
  expect text_of(tab, ".headline h3") == "You left it too dark, too red and too vivid"
  tab.click("Carry on")
  botch(tab, "wbb")
  call(tab, "wwyyyyb")
  for label in ["Habits", "Rescue a bucket from black"] { tab.click(label) }
  expect tab.is_visible("Rescue the cloud")
  expect ["white", "blue", "black"].map(can => text_of(tab, "[aria-label='Add {can}'] .count"))
    == ["7", "1", "2"]
  expect tab.is_visible("10 of 24 scoops")
  call(tab, "k")
  for label in ["Leave the seam", "Logbook"] { tab.click(label) }
  tab
}

test "a rescue is logged with its fault" {
  expect text_of(open_four_rounds(), "tbody tr:first-child > *")
    == "Cloud | 4 | Rescue: black | 9.2 off | Too dark, too blue and too dull | 0 | Seam left"
}

test "the first calls sort by their points, and not as text" {
  tab = open_four_rounds()
  for rows in [
    "Tree | 0.0 off | Sun | 7.9 off | Cloud | 9.2 off | Whale | 13.8 off",
    "Whale | 13.8 off | Cloud | 9.2 off | Sun | 7.9 off | Tree | 0.0 off",
  ] {
    tab.click("First call")
    expect text_of(tab, "tbody tr > :is(:first-child, :nth-child(4))") == rows
  }
}
