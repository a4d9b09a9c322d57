import test_tabs { BrowserTab, css, open_tab, wait }
import ./steps { saved_text, text_of }

with test_tabs

test "patch after patch can be done from the keyboard" {
  tab = open_tab("/")
  for key in ["y", "y", "y", "y", "y", "r", "m"] { tab.press(key) }
  expect tab.is_visible("It's a match!") and tab.is_focused("Carry on")
  for key in ["enter", "w", "b", "b", "k", "k", "k"] { tab.press(key) }
  expect tab.is_visible("Match the whale") and text_of(tab, ".can .count") == "1 | 2 | 3"
}

test "the keys still work when the button that had the focus is disabled" {
  tab = open_tab("/")
  tab.press("y")
  tab.click(each("It matches", "Dump it"))
  tab.press("r")
  expect text_of(tab, `[aria-label="Add red"] .count`) == "1"
}

test "a key that's held down adds just one scoop" {
  tab = open_tab("/")
  tab.key_down("k")
  for _ in 0..3 { tab.key_repeat("k") }
  expect tab.is_visible("1 of 24 scoops")
}

test "the keys do nothing while the bucket is out of sight" {
  tab = open_tab("/")
  tab.click("Habits")
  tab.press("k")
  tab.click("Wall")
  expect tab.is_visible("0 of 24 scoops")
}

test "the keyboard can find out why the gray card is waiting" {
  tab = open_tab("/")
  tab.press_in("Step closer", "tab")
  wait(1s)
  expect tab.is_visible("After your first call, see the patch against the bench's gray")
  tab.press("enter")
  expect tab.count(css(".gray-card")) == 0
}

test "at every stage and on every screen, each tooltip is on a button that Tab stops at" {
  tab = open_tab("/")
  for key in each("", "y", "ym", "ymr", "yyyyyrm").chars { tab.press("{key}") }
  expect tab.count(css("[data-tip]")) > 0
  for label in ["Wall", "Habits", "Logbook"] {
    tab.click(label)
    expect tab.texts(css("[data-tip]"))
      == tab.texts(css(`button[data-tip]:not([disabled], [tabindex="-1"])`))
  }
}

test "after Enter on Hint, Tab goes on from the hint" {
  tab = open_tab("/")
  for key in ["y", "m"] { tab.press(key) }
  tab.press_in("Hint", "enter")
  expect text_of(tab, ".hint") != ""
  tab.press("tab")
  expect tab.is_focused("Leave the seam")
}

test "within a round, no key on any button loses the keyboard's place" {
  set_time_limit(120s)
  tab = open_tab("/")
  presses: List<List<Text>> = [["enter"], ["w"], ["m"], ["enter", "w"]]
  var tried = 0
  for opening in ["y", "m", "r"] {
    tab.press(opening)
    saved = saved_text(tab)
    for label in ["Add red", "Dump it", "It matches", "Hint", "Leave the seam"] {
      for keys in presses {
        if not tab.is_visible(label) or tab.is_disabled(label) { continue }
        tab.focus(label)
        for key in keys { tab.press(key) }
        expect_place_kept(tab)
        tried += 1
        tab.store(:local, "progress", saved)
        tab.reload()
      }
    }
  }

  expect tried == 44
}

fn expect_place_kept(tab: BrowserTab) {
  if tab.is_visible("Carry on") {
    expect tab.is_focused("Carry on")
  } else {
    // A disabled button keeps the place but not the focus, and Tab could run off the page's end.
    tab.press("shift+tab")
    expect tab.count(css(".bench:focus-within, .notes:focus-within")) == 1
  }
}
