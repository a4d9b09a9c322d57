// Steps and questions that the page tests share.
import test_tabs { BrowserTab, css }

// Each letter is a scoop: w, y, r, b, or k for black.
pub fn scoop(tab: BrowserTab, letters: Str) {
  for letter in letters.chars {
    tab.click(match letter {
      'w' => "Add white"
      'y' => "Add yellow"
      'r' => "Add red"
      'b' => "Add blue"
      'k' => "Add black"
      else => panic("no can has this letter")
    })
  }
}

pub fn call(tab: BrowserTab, letters: Str) {
  scoop(tab, letters)
  tab.click("It matches")
}

pub fn text_of(tab: BrowserTab, selector: Str) -> Text { tab.texts(css(selector)).join(" | ") }

pub fn fill_of(tab: BrowserTab, selector: Str) -> Text? { tab.attribute(css(selector), "fill") }

// Misses, leaves the seam, and goes on to the next bucket.
pub fn botch(tab: BrowserTab, letters: Str) {
  call(tab, letters)
  tab.click("Leave the seam")
  tab.click("Carry on")
}

pub fn follow_hints(tab: BrowserTab) {
  loop {
    tab.click("Hint")
    hint = text_of(tab, ".hint")
    (_, some(can)) = hint.cut_text("Try ") else break
    tab.click("Add {can.replace(".", "")}")
  }

  tab.click("It matches")
}
