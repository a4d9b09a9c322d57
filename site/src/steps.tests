// Steps and questions that the page tests share.
import test_tabs { BrowserTab, css }

// Each letter is a scoop: w, y, r, b, or k for black.
pub fn scoop(tab: BrowserTab, letters: Str) {
  for letter in letters.chars {
    tab.click(match letter {
      'w' => "Add white"
      'y' => "Add yellow"
      'r' => "Add red"
      'b' => "Add blue"
      'k' => "Add black"
      else => panic("no can has this letter")
    })
  }
}

pub fn call(tab: BrowserTab, letters: Str) {
  scoop(tab, letters)
  tab.click("It matches")
}

pub fn text_of(tab: BrowserTab, selector: Str) -> Text { tab.texts(css(selector)).join(" | ") }

pub fn fill_of(tab: BrowserTab, selector: Str) -> Text? { tab.attribute(css(selector), "fill") }
