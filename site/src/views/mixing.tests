// What a painter on a phone sees of a miss, without scrolling.
import random
import test_tabs { BoundingBox, BrowserTab, css, open_blank_tab, wait }
import ../steps { add_painter, call, saved_text, scoop, text_of }

with test_tabs

data Phone { tab: BrowserTab, width: Int, height: Int }

const screens = [(390, 664), (360, 640), (844, 390)]

fn Phone.new(screen: (Int, Int)) -> Phone {
  (width, height) = screen
  tab = open_blank_tab()
  tab.add_touch_screen()
  tab.resize(width, height)
  tab.visit("/")
  Phone { tab, width, height }
}

fn Phone.holds(self, box: BoundingBox) -> Bool {
  0.0 <= box.x <= F64(@width) - box.width and 0.0 <= box.y <= F64(@height) - box.height
}

fn Phone.shows_all(self, selector: Str) -> Bool {
  @tab.bounding_boxes(css(selector)).all(box => @holds(box))
}

fn Phone.shows_text(self, text: Str) -> Bool {
  @tab.bounding_boxes(css("h3, p", text: text)).any(box => @holds(box))
}

// Taps the middle of where something was, whatever is there now.
fn Phone.tap_spot(self, spot: BoundingBox) {
  page = @tab.bounding_box(css("html"))
  @tab.finger_down(css("html"), spot.x + spot.width / 2.0, spot.y + spot.height / 2.0 - page.y)
  @tab.finger_up()
  wait(1s)
}

test "a miss's headline is in sight with the paint, and a second tap makes no move" {
  phone = Phone(each(screens))
  scoop(phone.tab, "wwrbk")
  spot = phone.tab.bounding_box("It matches")
  for _ in 0..2 {
    phone.tap_spot(spot)
    expect phone.shows_text("Too dark, too dull and too purple")
    expect phone.shows_all("[data-motif=sun], .paint, .can")
    expect phone.tab.is_visible("5 of 24 scoops") and phone.tab.is_visible("Leave the seam")
  }
}

// Mixes at random, and taps "It matches". Returns where that was.
fn Phone.call_any_mix(self, edit rng: random.Rng) -> BoundingBox {
  for _ in 0..=rng.below(2) { @tab.press(["w", "y", "r", "b", "k"][rng.below(5)]) }
  @tab.hover("It matches")
  spot = @tab.bounding_box("It matches")
  @tap_spot(spot)
  spot
}

test "on any patch, fresh or rescued, a miss is answered in sight and no button moves" {
  set_time_limit(120s)
  (phone, name) = (Phone(each(screens)), each("Jo", "W".repeat(20)))
  tab = phone.tab
  var rng = random.new(phone.width + name.size)
  add_painter(tab, name)
  for round in 0..6 {
    if round % 2 == 1 {
      for label in ["Habits", "Rescue a fooled painter's bucket"] { tab.click(label) }
    }

    spot = phone.call_any_mix(edit rng)
    if not tab.is_visible("Carry on") {
      expect phone.shows_text(text_of(tab, ".headline h3"))
      expect phone.shows_all("[data-motif]:has(.tape) .yesterday, .paint, .can")
      expect tab.bounding_box("It matches") == spot
      expect phone.holds(tab.bounding_box("Gauges and Hint"))
      expect not tab.overflows_horizontally(css("html, .bench"))
      tab.click("Leave the seam")
    }

    tab.click("Carry on")
  }
}

test "one tap brings the gauges and Hint into sight, and a second makes no move" {
  phone = Phone(each(screens))
  scoop(phone.tab, "wwrbk")
  phone.tap_spot(phone.tab.bounding_box("It matches"))
  (saved, spot) = (saved_text(phone.tab), phone.tab.bounding_box("Gauges and Hint"))
  for _ in 0..2 {
    phone.tap_spot(spot)
    expect phone.shows_all(".gauge") and phone.holds(phone.tab.bounding_box("Hint"))
    expect saved_text(phone.tab) == saved
  }
}

test "the headline is beside the bucket only while the miss stands, and only on a phone" {
  phone = Phone((390, 664))
  tab = phone.tab
  call(tab, "y")
  expect text_of(tab, ".stand p") == "Too light and too yellow" and phone.shows_all(".stand p")
  scoop(tab, "r")
  expect text_of(tab, ".stand p") == ""
  expect text_of(tab, ".headline h3") == "Your last call was too light and too yellow"
  tab.click("It matches")
  expect text_of(tab, ".stand p") == "Too dark, too red and too vivid"
  expect phone.shows_all(".stand p") and tab.is_visible("Gauges and Hint")

  tab.resize(1280, 800)
  expect not tab.is_visible("Gauges and Hint")
}
