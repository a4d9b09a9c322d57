// What's saved for a painter, and the copies that are set aside. See damage.tests and unsaved.tests
// for when saving goes wrong.
import test_tabs { BrowserTab, css, open_tab }
import ./steps { add_painter, botch, call, cut_off, edit_save, saved_text, scoop, warnings }

with test_tabs

test "a reload keeps the wall, the habits and a half-mixed rescue" {
  tab = open_tab("/")
  botch(tab, "bb")
  botch(tab, "bb")
  call(tab, "r")
  scoop(tab, "w")
  before = tab.screen()
  tab.reload()
  expect tab.screen() == before and tab.is_visible("Rescue the tree")
  expect tab.count(css(".today")) == 2
}

test "a sound save that has more than the page knows of is set aside by the next move" {
  tab = open_tab("/")
  scoop(tab, "yy")
  expect tab.stored_keys(:local) == ["name", "progress"]
  newer = edit_save(tab, `"patch":0`, `"patch":0,"brush":3`)
  scoop(tab, "yy")
  expect warnings(tab).is_empty() and tab.stored(:local, "progress.replaced") == newer
}

fn copies(tab: BrowserTab) -> (Text?, Text?) {
  (tab.stored(:local, "progress.replaced"), tab.stored(:local, "progress.unread"))
}

test "both kinds of copy outlast starting over, and go with their painter" {
  tab = open_tab("/")
  scoop(tab, "yy")
  newer = edit_save(tab, `"patch":0`, `"patch":0,"brush":3`)
  tab.reload()
  scoop(tab, "y")
  damaged = cut_off(saved_text(tab))
  tab.store(:local, "progress", damaged)
  tab.reload()
  call(tab, "yyyyyr")
  expect tab.is_visible("It's a match!") and copies(tab) == (newer, damaged)

  for label in ["Logbook", "Start over", "Erase it all"] { tab.click(label) }
  expect tab.is_visible("0 of 24 scoops") and copies(tab) == (newer, damaged)
  add_painter(tab, "Ben")
  steps.remove(tab, "Painter 1")
  expect copies(tab) == (none, none)
}

test "a tab that saw another page's save and then damage to it makes both copies of the damage" {
  tab = open_tab("/")
  call(tab, "yyyyyr")
  _ = edit_save(tab, `"patch":0`, `"patch":0,"brush":3`)
  damaged = edit_save(tab, `"patch":0`, `"patch";0`)
  for label in each(["Carry on"][..], ["Logbook", "Start over", "Erase it all"][..]) {
    tab.click(label)
  }

  expect copies(tab) == (damaged, damaged)
}
