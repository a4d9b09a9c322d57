import test_tabs { BrowserTab, css, open_tab, wait }
import ../steps { call, fill_of, match_harbor, scoop, text_of }

with test_tabs

fn pins(tab: BrowserTab, kind: Str) -> List<Text> {
  Part.all.filter_map(part => tab.attribute(css("[data-part={part.name}] .{kind}"), "style"))
}

test "a miss is split into its three parts" {
  tab = open_tab("/")
  call(tab, "wwyyyyyr")
  expect text_of(tab, ".headline > *")
    == "Too light, too yellow and too dull | 6.6 points off. A match is within 2.5."
  expect text_of(tab, ".reading span") == "Too light · 5.5 | Too yellow · 2.7 | Too dull · 2.4"
  expect pins(tab, "pin") == ["left: 78%;", "left: 64%;", "left: 38%;"]
  expect fill_of(tab, ".notes rect:first-child") == "#ec6828ff"
  expect fill_of(tab, ".notes rect:last-child") == "#f1873dff"
}

test "a second call moves the pins, and the first leaves its marks" {
  tab = open_tab("/")
  call(tab, "y")
  call(tab, "r")
  expect tab.is_visible("Too dark, too red and too vivid")
  expect text_of(tab, "[data-part=hue] .ends span") == "redder | yellower"
  expect pins(tab, "pin") == ["left: 18%;", "left: 29%;", "left: 60%;"]
  expect pins(tab, "earlier") == ["left: 100%;", "left: 100%;", "left: 47%;"]
}

test "a verdict says when it's no longer about the bucket" {
  tab = open_tab("/")
  call(tab, "yyyyyrb")
  expect tab.is_visible("There's too much blue in it.") and tab.is_visible("Leave the seam")
  scoop(tab, "r")
  expect tab.is_visible("Your last call was too dark, too yellow and too dull")
  expect not tab.is_visible("There's too much blue in it.") and not tab.is_visible("Leave the seam")
}

test "a close recipe passes, and one more scoop doesn't" {
  (letters, verdict) =
    each(("yyyyyyyr", "It's a match!"), ("yyyyyyyyr", "Too light and too yellow"))
  tab = open_tab("/")
  call(tab, letters)
  expect text_of(tab, ".headline h3") == verdict
}

test "a seam that's left stays on the wall" {
  tab = open_tab("/")
  call(tab, "yr")
  tab.click("Leave the seam")
  tab.click("Carry on")
  expect tab.is_visible("Match the whale")
  expect fill_of(tab, "[data-motif=sun] .today") == "#e1412eff"
}

test "a gauge's colors run the way that its labels say" {
  tab = open_tab("/")
  call(tab, "y")
  track = tab.attribute(css("[data-part=strength] .track"), "style") else ""
  expect text_of(tab, "[data-part=strength] .ends span") == "duller | more vivid"
  expect track.contains("90deg, rgb(192, 134, 111), rgb(236, 104, 40), ")
}

test "leaving the seam explains itself" {
  tab = open_tab("/")
  call(tab, "y")
  tab.hover("Leave the seam")
  wait(1s)
  expect tab.is_visible("Keep this coat, and see our recipe")
}

test "a seam that's left on a matched patch gives the match back, and is logged as a seam" {
  tab = open_tab("/")
  match_harbor(tab, 5)
  sun = "[data-motif=sun] .today"
  first_coat = fill_of(tab, sun)
  for label in ["Habits", "Rescue a fooled painter's bucket"] { tab.click(label) }
  expect tab.is_visible("Rescue the sun") and tab.is_visible("Second coat")
  call(tab, "k")
  expect fill_of(tab, sun) != first_coat and text_of(tab, ".kept") == ""
  tab.hover("Leave the seam")
  wait(1s)
  expect tab.is_visible("Keep your earlier match, and see our recipe")

  tab.click("Leave the seam")
  if each(false, true) { tab.reload() }
  expect fill_of(tab, sun) == first_coat
  expect text_of(tab, ".notes .kept") == "Your earlier match stays on the wall."

  tab.click("Carry on")
  call(tab, "wwwwwwwbbbk")
  expect tab.is_visible("You matched 6 of its 6 patches.") and text_of(tab, ".kept") == ""
  tab.click("Logbook")
  expect text_of(tab, ".stats dd") == "6 of 7 | 6 | 0"
  expect text_of(tab, "tbody tr:nth-child(2) > :is(:nth-child(2), :last-child)") == "6 | Seam left"
}

test "a gray on the gull isn't called too blue, when blue is what it lacks" {
  tab = open_tab("/")
  match_harbor(tab, 5)
  call(tab, "wwwwwk")
  expect text_of(tab, ".headline > *")
    == "Too dull and too light | 5.7 points off. A match is within 2.5."
  expect text_of(tab, ".reading span") == "Too light · 2.7 | Gray, no hue | Too dull · 5.0"
  expect pins(tab, "pin")[1] == "left: 50%;"
  tab.click("Hint")
  expect text_of(tab, ".hint") == "A match is 1 scoop away. Try blue."
  call(tab, "b")
  expect tab.is_visible("It's a match!")

  tab.click("Logbook")
  expect text_of(tab, "tbody tr:first-child > :nth-child(5)") == "Too dull and too light"
  tab.click("Habits")
  expect tab.texts(css(".eye p"))[1] == "It was close every time."
}

test "a mix is a gray while its strength is under a point, whatever is in it" {
  tab = open_tab("/")
  for (letters, headline, points, dullness) in [
    ("w", "Too light and too dull", "35.2", "17.8"),
    ("yrrbbb", "Too dark and too dull", "35.6", "18.6"),
  ] {
    call(tab, letters)
    expect text_of(tab, ".headline > *")
      == "{headline} | {points} points off. A match is within 2.5."
    expect tab.texts(css(".reading span"))[1..] == ["Gray, no hue", "Too dull · {dullness}"]
    tab.click("Dump it")
  }

  call(tab, "bkkkk")
  expect text_of(tab, ".headline h3") == "Too dark and too dull"
  tab.click("Dump it")
  call(tab, "bkkk")
  expect text_of(tab, ".headline h3") == "Too dark, too dull and too blue"
}
