import test_tabs { css, open_tab, wait }
import ./steps { text_of }

with test_tabs

test "patch after patch can be done from the keyboard" {
  tab = open_tab("/")
  for key in ["y", "y", "y", "y", "y", "r", "m"] { tab.press(key) }
  expect tab.is_visible("It's a match!") and tab.is_focused("Carry on")
  for key in ["enter", "w", "b", "b", "k", "k", "k"] { tab.press(key) }
  expect tab.is_visible("Match the whale") and text_of(tab, ".can .count") == "1 | 2 | 3"
}

test "the keys still work when the button that had the focus is disabled" {
  tab = open_tab("/")
  tab.press("y")
  tab.click(each("It matches", "Dump it"))
  tab.press("r")
  expect text_of(tab, `[aria-label="Add red"] .count`) == "1"
}

test "a key that's held down adds just one scoop" {
  tab = open_tab("/")
  tab.key_down("k")
  for _ in 0..3 { tab.key_repeat("k") }
  expect tab.is_visible("1 of 24 scoops")
}

test "the keys do nothing while the bucket is out of sight" {
  tab = open_tab("/")
  tab.click("Habits")
  tab.press("k")
  tab.click("Wall")
  expect tab.is_visible("0 of 24 scoops")
}

test "the keyboard can find out why the gray card is waiting" {
  tab = open_tab("/")
  tab.press_in("Step closer", "tab")
  wait(1s)
  expect tab.is_visible("After your first call, see the patch against the bench's gray")
  tab.press("enter")
  expect tab.count(css(".gray-card")) == 0
}

test "at every stage and on every screen, each tooltip is on a button that Tab stops at" {
  tab = open_tab("/")
  for key in each("", "y", "ym", "ymr", "yyyyyrm").chars { tab.press("{key}") }
  expect tab.count(css("[data-tip]")) > 0
  for label in ["Wall", "Habits", "Logbook"] {
    tab.click(label)
    expect tab.texts(css("[data-tip]"))
      == tab.texts(css(`button[data-tip]:not([disabled], [tabindex="-1"])`))
  }
}

test "after Enter on Hint, Tab goes on from the hint" {
  tab = open_tab("/")
  for key in ["y", "m"] { tab.press(key) }
  tab.press_in("Hint", "enter")
  expect text_of(tab, ".hint") != ""
  tab.press("tab")
  expect tab.is_focused("Leave the seam")
}
