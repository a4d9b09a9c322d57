// What a painter on a phone sees of a miss, without scrolling.
import test_tabs { BoundingBox, BrowserTab, css, open_blank_tab, wait }
import ../steps { scoop }

with test_tabs

data Phone { tab: BrowserTab, width: Int, height: Int }

const screens = [(390, 664), (360, 640), (844, 390)]

fn Phone.new(screen: (Int, Int)) -> Phone {
  (width, height) = screen
  tab = open_blank_tab()
  tab.add_touch_screen()
  tab.resize(width, height)
  tab.visit("/")
  Phone { tab, width, height }
}

fn Phone.holds(self, box: BoundingBox) -> Bool {
  0.0 <= box.x <= F64(@width) - box.width and 0.0 <= box.y <= F64(@height) - box.height
}

fn Phone.shows_all(self, selector: Str) -> Bool {
  @tab.bounding_boxes(css(selector)).all(box => @holds(box))
}

fn Phone.shows_text(self, text: Str) -> Bool {
  @tab.bounding_boxes(css("h3, p", text: text)).any(box => @holds(box))
}

// Taps the middle of where something was, whatever is there now.
fn Phone.tap_spot(self, spot: BoundingBox) {
  page = @tab.bounding_box(css("html"))
  @tab.finger_down(css("html"), spot.x + spot.width / 2.0, spot.y + spot.height / 2.0 - page.y)
  @tab.finger_up()
  wait(1s)
}

test "a miss's headline is in sight with the paint, and a second tap makes no move" {
  phone = Phone(each(screens))
  scoop(phone.tab, "wwrbk")
  spot = phone.tab.bounding_box("It matches")
  for _ in 0..2 {
    phone.tap_spot(spot)
    expect phone.shows_text("Too dark, too dull and too purple")
    expect phone.shows_all("[data-motif=sun], .paint, .can")
    expect phone.tab.is_visible("5 of 24 scoops") and phone.tab.is_visible("Leave the seam")
  }
}
