// What fits on a phone or a small tablet, and what a painter sees there without scrolling.
import random
import test_tabs { BoundingBox, BrowserTab, css, open_blank_tab, wait }
import ./steps { add_painter, botch, call, match_harbor, saved_text, scoop, text_of }

with test_tabs

data Phone { tab: BrowserTab, width: Int, height: Int }

fn Phone.new(screen: (Int, Int), has_touch: Bool = false) -> Phone {
  (width, height) = screen
  tab = open_blank_tab()
  if has_touch { tab.add_touch_screen() }
  tab.resize(width, height)
  tab.visit("/")
  Phone { tab, width, height }
}

fn Phone.holds(self, box: BoundingBox) -> Bool {
  0.0 <= box.x <= F64(@width) - box.width and 0.0 <= box.y <= F64(@height) - box.height
}

// Whether each selector finds something, and all that it finds is wholly in sight.
fn Phone.shows_all(self, selectors: [Str]) -> Bool {
  selectors.all(selector => {
    boxes = @tab.bounding_boxes(css(selector))
    not boxes.is_empty() and boxes.all(box => @holds(box))
  })
}

fn Phone.shows_text(self, text: Str) -> Bool {
  @tab.bounding_boxes(css("h3, p", text: text)).any(box => @holds(box))
}

// Taps the middle of where something was, whatever is there now.
fn Phone.tap_spot(self, spot: BoundingBox) {
  page = @tab.bounding_box(css("html"))
  @tab.finger_down(css("html"), spot.x + spot.width / 2.0, spot.y + spot.height / 2.0 - page.y)
  @tab.finger_up()
  wait(1s)
}

test "every screen fits a small phone, and a rescue starts with the wall in view" {
  phone = Phone((340, 640))
  tab = phone.tab
  botch(tab, "wyrbk")
  call(tab, "wyrbk")
  tab.click("Leave the seam")
  for label in ["Wall", "Logbook", "Habits"] {
    tab.click(label)
    expect not tab.overflows_horizontally(css("html"))
  }

  tab.click("Rescue a fooled painter's bucket")
  expect phone.shows_all([".picture"])
}

test "the widest name and a painter's buttons fit any window" {
  set_time_limit(120s)
  phone = Phone(each((320, 568), (568, 320), (770, 1024)))
  tab = phone.tab
  add_painter(tab, "W".repeat(20))
  for _ in 0..2 { botch(tab, "bb") }
  expect phone.shows_all([".turn", ".picture", ".bucket"])
  for label in ["Habits", "Logbook", "Crew"] {
    tab.click(label)
    expect phone.shows_all([".turn"]) and not tab.overflows_horizontally(css("html"))
  }

  for box in tab.bounding_boxes(css("td button, td .badge")) {
    expect box.x + box.width <= F64(phone.width) - 30.0
  }

  tab.click("Remove {"W".repeat(20)}")
  expect not tab.overflows_horizontally(css("dialog"))
}

test "a phone on its side shows the next patch and the bucket together" {
  phone = Phone((844, 390))
  botch(phone.tab, "yyrb")
  expect phone.shows_all([".picture", ".bucket"])
}

test "in any window, every round begins with its title, the wall and the bucket in view" {
  set_time_limit(120s)
  (short, long) = each((320, 568), (390, 844), (600, 880), (600, 1280))
  phone = Phone(each((short, long), (long, short)))
  tab = phone.tab
  for way in 0..4 {
    match way {
      0 => match_harbor(tab, 1)
      1 => botch(tab, "yr")
      2 => for label in ["Habits", "Rescue a fooled painter's bucket"] { tab.click(label) }
      else => for label in ["Logbook", "Start over", "Erase it all"] { tab.click(label) }
    }

    expect phone.shows_all(["h2", ".picture", ".bucket"])
    expect not tab.overflows_horizontally(css("html, .bench"))
  }
}

test "the choice of size is on the bench of a phone, upright or on its side" {
  tab = Phone(each((320, 568), (568, 320))).tab
  scoop(tab, "y")
  tab.click("Small bucket")
  expect tab.is_visible("The change comes with the next bucket.")
  expect not tab.overflows_horizontally(css("html, .bench"))
  bench = tab.bounding_box(css(".bench"))
  for box in tab.bounding_boxes(css(".size-picker button")) {
    expect bench.x < box.x and box.x + box.width < bench.x + bench.width
  }
}

const screens = [(390, 664), (360, 640), (844, 390)]

test "a miss's headline is in sight with the paint, and a second tap makes no move" {
  phone = Phone(each(screens), has_touch: true)
  scoop(phone.tab, "wwrbk")
  spot = phone.tab.bounding_box("It matches")
  for _ in 0..2 {
    phone.tap_spot(spot)
    expect phone.shows_text("Too dark, too dull and too purple")
    expect phone.shows_all(["[data-motif=sun]", ".paint", ".can"])
    expect phone.tab.is_visible("5 of 24 scoops") and phone.tab.is_visible("Leave the seam")
  }
}

// Mixes at random, and taps "It matches". Returns where that was.
fn Phone.call_any_mix(self, edit rng: random.Rng) -> BoundingBox {
  for _ in 0..=rng.below(2) { @tab.press(["w", "y", "r", "b", "k"][rng.below(5)]) }
  @tab.hover("It matches")
  spot = @tab.bounding_box("It matches")
  @tap_spot(spot)
  spot
}

test "on any patch, fresh or rescued, a miss is answered in sight and no button moves" {
  set_time_limit(120s)
  (phone, name) = (Phone(each(screens), has_touch: true), each("Jo", "W".repeat(20)))
  tab = phone.tab
  var rng = random.new(phone.width + name.size)
  add_painter(tab, name)
  for round in 0..6 {
    if round % 2 == 1 {
      for label in ["Habits", "Rescue a fooled painter's bucket"] { tab.click(label) }
    }

    spot = phone.call_any_mix(edit rng)
    if not tab.is_visible("Carry on") {
      expect phone.shows_text(text_of(tab, ".headline h3"))
      expect phone.shows_all(["[data-motif]:has(.tape) .yesterday", ".paint", ".can"])
      expect tab.bounding_box("It matches") == spot
      expect phone.holds(tab.bounding_box("Gauges and Hint"))
      expect not tab.overflows_horizontally(css("html, .bench"))
      tab.click("Leave the seam")
    }

    tab.click("Carry on")
  }
}

test "one tap brings the gauges and Hint into sight, and a second makes no move" {
  phone = Phone(each(screens), has_touch: true)
  scoop(phone.tab, "wwrbk")
  phone.tap_spot(phone.tab.bounding_box("It matches"))
  (saved, spot) = (saved_text(phone.tab), phone.tab.bounding_box("Gauges and Hint"))
  for _ in 0..2 {
    phone.tap_spot(spot)
    expect phone.shows_all([".gauge"]) and phone.holds(phone.tab.bounding_box("Hint"))
    expect saved_text(phone.tab) == saved
  }
}

test "the headline is beside the bucket only while the miss stands, and only on a phone" {
  phone = Phone((390, 664), has_touch: true)
  tab = phone.tab
  call(tab, "y")
  expect text_of(tab, ".stand p") == "Too light and too yellow" and phone.shows_all([".stand p"])
  scoop(tab, "r")
  expect text_of(tab, ".stand p") == ""
  expect text_of(tab, ".headline h3") == "Your last call was too light and too yellow"
  tab.click("It matches")
  expect text_of(tab, ".stand p") == "Too dark, too red and too vivid"
  expect phone.shows_all([".stand p"]) and tab.is_visible("Gauges and Hint")

  tab.resize(1280, 800)
  expect not tab.is_visible("Gauges and Hint")
}
