// Steps and questions that the page tests share.
import json
import test_tabs { BrowserTab, css, open_tab }
import ./drill/progress { Progress }

// Each letter is a scoop: w, y, r, b, or k for black.
pub fn scoop(tab: BrowserTab, letters: Str) {
  for letter in letters.chars {
    tab.click(match letter {
      'w' => "Add white"
      'y' => "Add yellow"
      'r' => "Add red"
      'b' => "Add blue"
      'k' => "Add black"
      else => panic("no can has this letter")
    })
  }
}

pub fn call(tab: BrowserTab, letters: Str) {
  scoop(tab, letters)
  tab.click("It matches")
}

// The page's recipes for the Harbor's sun, whale, tree, boat, cloud and gull.
pub const harbor_recipes = [
  "yyyyyr", "wwwwwbb", "wwyyyyb", "wwwwwyyyr", "wwwwwwwrrb", "wwwwwwwbbbk",
]

// In a new browser, matches that many of the Harbor's patches, and carries on from each.
pub fn match_harbor(tab: BrowserTab, patches: Int) {
  for letters in harbor_recipes[..patches] {
    call(tab, letters)
    tab.click("Carry on")
  }
}

pub fn saved_text(tab: BrowserTab) -> Text {
  tab.stored(:local, "progress") else panic("nothing was saved")
}

// Changes the first painter's saved progress, as another tab would, and returns the new text.
pub fn edit_save(tab: BrowserTab, from: Str, to: Str) -> Text {
  expect saved_text(tab).contains(from)
  text = saved_text(tab).replace(from, to)
  tab.store(:local, "progress", text)
  text
}

pub fn cut_off(text: Str) -> Text { text[..text.size - 5] }

pub fn all_stored(tab: BrowserTab) -> Map<Text, Text?> {
  Map.of(tab.stored_keys(:local), key => (copy key, tab.stored(:local, key)))
}

// The page keeps its answer a secret, so this reads it from the save.
pub fn call_our_answer(tab: BrowserTab) {
  progress = json.try_decode<Progress>(saved_text(tab)) else panic("the save is damaged")
  for can in progress.round.job.answer.scoops() { tab.click("Add {can.name}") }
  tab.click("It matches")
}

pub fn text_of(tab: BrowserTab, selector: Str) -> Text { tab.texts(css(selector)).join(" | ") }

// Every warning that's showing, whether of damage or of unsaved moves, without its buttons.
pub fn warnings(tab: BrowserTab) -> List<Text> {
  tab.texts(css("[data-kind=error]")).map(text => "{text.replace("×", "").cut_text("OK").0.trim()}")
}

pub fn chosen_bucket(tab: BrowserTab) -> Text { text_of(tab, ".size-picker [aria-pressed=true]") }

pub fn fill_of(tab: BrowserTab, selector: Str) -> Text? { tab.attribute(css(selector), "fill") }

// Misses, leaves the seam, and goes on to the next bucket.
pub fn botch(tab: BrowserTab, letters: Str) {
  call(tab, letters)
  tab.click("Leave the seam")
  tab.click("Carry on")
}

pub fn follow_hints(tab: BrowserTab) {
  loop {
    tab.click("Hint")
    hint = text_of(tab, ".hint")
    (_, some(can)) = hint.cut_text("Try ") else break
    tab.click("Add {can.replace(".", "")}")
  }

  tab.click("It matches")
}

pub fn add_painter(tab: BrowserTab, name: Str) {
  tab.click("Crew")
  tab.type("New painter's name", name)
  tab.click("Add painter")
}

pub fn switch_to(tab: BrowserTab, name: Str) {
  tab.click("Crew")
  tab.click("Switch to {name}")
}

pub fn rename(tab: BrowserTab, name: Str, new_name: Str) {
  tab.click("Crew")
  tab.click("Rename {name}")
  tab.type("Name", new_name)
  tab.click("Save name")
}

pub fn remove(tab: BrowserTab, name: Str) {
  tab.click("Crew")
  tab.click("Remove {name}")
  tab.click(css("dialog button", text: "Remove"))
}

// Each painter's name, habits and totals, as the Crew screen lists them.
pub fn crew_of(tab: BrowserTab) -> List<Text> {
  tab.click("Crew")
  tab.texts(css(".name, tbody tr > :nth-child(n + 2):not(:last-child)"))
    .chunks(5)
    .map(cells => cells.join(" | "))
}

// Ana overdoes the blue, and has put one white in a rescue. It's the turn of Ben, who has just
// matched his second patch.
pub fn ana_and_ben() -> BrowserTab {
  tab = open_tab("/")
  rename(tab, "Painter 1", "Ana")
  tab.click("Wall")
  call(tab, "bb")
  tab.click("Leave the seam")
  expect text_of(tab, ".comparison") == "We did without blue."
  tab.click("Carry on")
  botch(tab, "bb")
  expect tab.is_visible("Rescue the tree") and text_of(tab, ".can .count") == "1 | 4 | 2"
  scoop(tab, "w")

  add_painter(tab, "Ben")
  expect tab.is_visible("Match the sun") and tab.is_visible("The Harbor · 0 of 6 patches painted")
  scoop(tab, "yy")
  tab.click("Dump it")
  call(tab, "yyyyyr")
  tab.click("Carry on")
  expect tab.is_visible("Match the whale")
  call(tab, "wwwww")
  call(tab, "bb")
  tab
}
