import test_tabs { BrowserTab, css, open_tab }
import ../paint/pigment { Can }
import ../steps { add_painter, call, chosen_bucket, follow_hints, scoop, switch_to, text_of }

with test_tabs

const waiting = "The change comes with the next bucket."

fn open_small() -> BrowserTab {
  tab = open_tab("/")
  tab.click("Small bucket")
  tab
}

test "before the first scoop a change is made at once, logs nothing, and lasts" {
  tab = open_tab("/")
  expect tab.is_visible("0 of 24 scoops") and tab.count(css(".slots i")) == 24
  expect chosen_bucket(tab) == "Big bucket"
  tab.click("Small bucket")
  expect tab.is_visible("0 of 16 scoops") and tab.count(css(".slots i")) == 16
  expect chosen_bucket(tab) == "Small bucket" and not tab.is_visible(waiting)
  tab.click("Logbook")
  expect text_of(tab, ".stats dd") == "0 of 0 | 0 | 0"

  tab.reload()
  call(tab, "yyyyyr")
  tab.click("Carry on")
  expect tab.is_visible("Match the whale") and tab.is_visible("0 of 16 scoops")
}

test "the small bucket is full at 16 scoops" {
  tab = open_small()
  scoop(tab, "y".repeat(13) + "rrr")
  for can in Can.all { expect tab.is_disabled("Add {can.name}") }
  tab.press("w")
  expect tab.is_visible("16 of 16 scoops") and text_of(tab, ".can .count") == "13 | 3"
  tab.click("It matches")
  expect text_of(tab, ".headline > *") == "It's a match! | 0.9 points off. A match is within 2.5."
  expect text_of(tab, ".comparison") == "You used 10 scoops more than we did."
}

test "a hint counts only what fits in the bucket in hand, whichever is chosen for the next" {
  (held, other, hint) = each(
    ("Small bucket", "Big bucket", "Nothing that fits can save this bucket. Dump it."),
    ("Big bucket", "Small bucket", "A match is 12 scoops away. Try yellow."),
  )

  tab = open_tab("/")
  tab.click(held)
  call(tab, "rrrr")
  tab.click("Hint")
  expect text_of(tab, ".hint") == "A match is 9 scoops away. Try yellow."
  if each(false, true) { tab.click(other) }
  call(tab, "r")
  tab.click("Hint")
  expect text_of(tab, ".hint") == hint
}

test "a hint goes if another tab leaves the same paint in a bucket of another size" {
  (tab, other) = (open_tab("/"), open_tab("/", browser: "other"))
  other.click("Small bucket")
  for either in [tab, other] { call(either, "rrrrr") }
  tab.click("Hint")
  tab.store(:local, "progress", other.stored(:local, "progress"))
  expect tab.is_visible("5 of 16 scoops") and text_of(tab, ".hint") == ""
}

test "after the first scoop the big bucket stays in hand, even through a reload" {
  tab = open_tab("/")
  scoop(tab, "y".repeat(15))
  tab.click("Small bucket")
  for _ in 0..2 {
    expect tab.is_visible("15 of 24 scoops") and tab.is_visible(waiting)
    expect chosen_bucket(tab) == "Small bucket"
    tab.reload()
  }

  call(tab, "rrr")
  expect tab.is_visible("It's a match!") and tab.is_visible("18 of 24 scoops")
  tab.click("Carry on")
  expect tab.is_visible("Match the whale") and tab.is_visible("0 of 16 scoops")
  expect not tab.is_visible(waiting)
}

test "the small bucket stays in hand even if it's dumped" {
  tab = open_small()
  scoop(tab, "yy")
  tab.click("Big bucket")
  expect tab.is_visible("2 of 16 scoops")
  for label in ["Dump it", "Big bucket"] {
    tab.click(label)
    expect tab.is_visible("0 of 16 scoops") and tab.is_visible(waiting)
  }

  call(tab, "yyyyyr")
  tab.click("Carry on")
  expect tab.is_visible("Match the whale") and tab.is_visible("0 of 24 scoops")
}

test "a change that's waiting can be taken back, and made again when the round is over" {
  tab = open_tab("/")
  call(tab, "yyyyyr")
  for label in ["Small bucket", "Big bucket", "Small bucket"] {
    tab.click(label)
    expect tab.is_visible("6 of 24 scoops") and tab.is_visible(waiting) == (label == "Small bucket")
  }

  tab.click("Carry on")
  expect tab.is_visible("0 of 16 scoops")
}

test "the hints finish a rescue in the small bucket, chosen before it's dealt or after" {
  set_time_limit(120s)
  asked = each("Rescue a bucket from blue", "Rescue a bucket from black")
  tab = open_tab("/")
  for label in each(["Small bucket", "Habits", asked], ["Habits", asked, "Small bucket"]) {
    tab.click(label)
  }

  expect text_of(tab, "h2").starts_with("Rescue") and tab.count(css(".slots i")) == 16
  call(tab, "w")
  follow_hints(tab)
  expect tab.is_visible("It's a match!")
}

test "a painter's tabs share their choice, and nobody else has it" {
  (first, second) = (open_tab("/"), open_tab("/"))
  second.click("Small bucket")
  second.press("y")
  expect first.is_visible("1 of 16 scoops") and chosen_bucket(first) == "Small bucket"

  add_painter(second, "Ben")
  first.click("Big bucket")
  first.click("Small bucket")
  expect second.is_visible("0 of 24 scoops") and chosen_bucket(second) == "Big bucket"
  switch_to(second, "Painter 1")
  expect second.is_visible("1 of 16 scoops")
}
