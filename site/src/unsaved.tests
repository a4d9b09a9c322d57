// What painters are told when the browser won't save their moves.
import test_tabs { BrowserTab, css, open_tab }
import ./steps { add_painter, scoop, switch_to, text_of }

with test_tabs

fn warning_for(name: Str) -> Text {
  "{name}'s moves couldn't be saved on this device. They can save to a file from Crew."
}

// The warnings of unsaved moves that are showing, without their buttons.
fn warnings(tab: BrowserTab) -> List<Text> {
  tab.texts(css(".toast", showing: "couldn't be saved"))
    .map(text => "{text.cut_text("OK").0.trim()}")
    .sorted()
}

test "each painter is warned by name, once, until a save of theirs has worked" {
  tab = open_tab("/")
  add_painter(tab, "Ben")
  tab.set_storage_full(true)
  scoop(tab, "y")
  expect warnings(tab) == [warning_for("Ben")]
  tab.click(each("OK", "Dismiss"))
  scoop(tab, "y")
  expect warnings(tab).is_empty()
  switch_to(tab, "Painter 1")
  expect warnings(tab).is_empty()
  scoop(tab, "y")
  expect warnings(tab) == [warning_for("Painter 1")]

  tab.set_storage_full(false)
  scoop(tab, "y")
  expect warnings(tab).is_empty()
  tab.set_storage_full(true)
  scoop(tab, "y")
  expect warnings(tab) == [warning_for("Painter 1")]

  tab.set_storage_full(false)
  scoop(tab, "r")
  tab.reload()
  switch_to(tab, "Painter 1")
  expect text_of(tab, ".can .count") == "3 | 1" and tab.is_visible("4 of 24 scoops")
}
