import test_tabs { BrowserTab, css, open_tab }
import ./steps { add_painter, botch, call, fill_of, harbor_recipes, scoop, text_of }

with test_tabs

test "the page opens on six half-painted patches and an empty bucket" {
  tab = open_tab("/")
  expect tab.count(css(".yesterday")) == 6 and tab.count(css(".chalk")) == 6
  expect tab.is_visible("Match the sun") and tab.is_visible("0 of 24 scoops")
  expect tab.is_disabled("It matches") and tab.is_disabled("Dump it")
}

test "every screen says whose turn it is" {
  tab = open_tab("/")
  for label in ["Habits", "Logbook", "Crew", "Wall"] {
    tab.click(label)
    expect text_of(tab, ".turn") == "Painter 1's turn"
  }
}

test "the bucket shows the mixture, in whatever order it was scooped" {
  tab = open_tab("/")
  scoop(tab, each("yyyb", "byyy", "ybyy"))
  expect fill_of(tab, ".paint") == "#579d2bff"
  expect text_of(tab, ".can .count") == "3 | 1" and tab.is_visible("4 of 24 scoops")
  expect tab.count(css(".slots .filled")) == 4
}

test "a match stays on the wall, and the next patch starts empty" {
  tab = open_tab("/")
  call(tab, "yyyyyr")
  expect not tab.is_visible("Add red")
  tab.click("Carry on")
  expect fill_of(tab, "[data-motif=sun] .today") == fill_of(tab, "[data-motif=sun] .yesterday")
  expect tab.is_visible("Match the whale") and tab.is_visible("0 of 24 scoops")
  expect tab.is_visible("The Harbor · 1 of 6 patches painted")
}

test "a miss is on the wall only until the next scoop" {
  tab = open_tab("/")
  call(tab, "yyyb")
  expect fill_of(tab, "[data-motif=sun] .today") == "#579d2bff"
  expect tab.is_disabled("It matches")
  scoop(tab, "r")
  expect tab.count(css(".today")) == 0
}

test "a full bucket takes no more until it's dumped" {
  tab = open_tab("/")
  scoop(tab, "w".repeat(24))
  expect tab.is_disabled("Add red") and not tab.is_disabled("It matches")
  tab.click("Dump it")
  expect tab.is_visible("0 of 24 scoops") and not tab.is_disabled("Add red")
}

test "a finished wall is scored, and leads to the next mural" {
  tab = open_tab("/")
  botch(tab, "y")
  for letters in harbor_recipes[1..5] {
    call(tab, letters)
    expect text_of(tab, ".finished") == ""
    tab.click("Carry on")
  }

  call(tab, harbor_recipes[5])
  expect text_of(tab, ".finished > *")
    == "The Harbor is finished! | You matched 5 of its 6 patches."
  expect tab.count(css(".today")) == 6 and tab.count(css(".tape")) == 0
  tab.click("Carry on")
  expect tab.is_visible("The Garden · 0 of 6 patches painted") and tab.count(css(".today")) == 0
  expect tab.count(css("[data-motif=tulip] .tape")) == 4
}

test "every screen fits a small phone, and a rescue starts with the wall in view" {
  tab = open_tab("/")
  tab.resize(340, 640)
  botch(tab, "wyrbk")
  call(tab, "wyrbk")
  tab.click("Leave the seam")
  for label in ["Wall", "Logbook", "Habits"] {
    tab.click(label)
    expect not tab.overflows_horizontally(css("html"))
  }

  tab.click("Rescue a fooled painter's bucket")
  expect tab.bounding_box(css(".picture")).y >= 0.0
}

test "the widest name and a painter's buttons fit any window" {
  set_time_limit(120s)
  (width, height) = each((320, 568), (568, 320), (770, 1024))
  tab = open_tab("/")
  tab.resize(width, height)
  add_painter(tab, "W".repeat(20))
  for _ in 0..2 { botch(tab, "bb") }
  for part in [".turn", ".picture", ".bucket"] { expect is_in_view(tab, part, height) }
  for label in ["Habits", "Logbook", "Crew"] {
    tab.click(label)
    expect is_in_view(tab, ".turn", height) and not tab.overflows_horizontally(css("html"))
  }

  for box in tab.bounding_boxes(css("td button, td .badge")) {
    expect box.x + box.width <= F64(width) - 30.0
  }

  tab.click("Remove {"W".repeat(20)}")
  expect not tab.overflows_horizontally(css("dialog"))
}

fn is_in_view(tab: BrowserTab, selector: Str, window_height: Int) -> Bool {
  box = tab.bounding_box(css(selector))
  box.y >= 0.0 and box.y + box.height <= F64(window_height)
}

test "a phone on its side shows the next patch and the bucket together" {
  tab = open_tab("/")
  tab.resize(844, 390)
  botch(tab, "yyrb")
  expect is_in_view(tab, ".picture", 390) and is_in_view(tab, ".bucket", 390)
}

test "in any window, every round begins with its title, the wall and the bucket in view" {
  set_time_limit(120s)
  (short, long) = each((320, 568), (390, 844), (600, 880), (600, 1280))
  (width, height) = each((short, long), (long, short))
  tab = open_tab("/")
  tab.resize(width, height)
  for way in 0..4 {
    match way {
      0 => {
        call(tab, "yyyyyr")
        tab.click("Carry on")
      }
      1 => botch(tab, "yr")
      2 => for label in ["Habits", "Rescue a fooled painter's bucket"] { tab.click(label) }
      else => for label in ["Logbook", "Start over", "Erase it all"] { tab.click(label) }
    }

    for part in ["h2", ".picture", ".bucket"] { expect is_in_view(tab, part, height) }
    expect not tab.overflows_horizontally(css("html, .bench"))
  }
}

test "a double click doesn't skip the recipes" {
  tab = open_tab("/")
  scoop(tab, "y")
  tab.double_click("It matches")
  tab.double_click("Leave the seam")
  expect tab.is_visible("Our recipe")
  tab.double_click("Carry on")
  expect tab.is_visible("Match the whale")
}

test "clicking at random breaks nothing" {
  set_time_limit(120s)
  open_tab("/").run_random_steps(80)
}
