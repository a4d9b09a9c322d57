import test_tabs { css, open_tab }
import ../steps { botch, call, call_our_answer, follow_hints, scoop, text_of }

with test_tabs

test "any rescue can be asked for, and can be done" {
  (button, trouble) = each(
    ("Rescue a bucket from blue", "Someone overdid the blue"),
    ("Rescue a bucket from black", "Someone reached for black"),
    ("Rescue a fooled painter's bucket", "The wall fooled someone"),
  )

  tab = open_tab("/")
  tab.click("Habits")
  tab.click(button)
  expect tab.is_visible(trouble)
    and tab.is_visible("Another volunteer got this far, and then gave up.")
  call(tab, "kkkk")
  tab.click("Dump it")
  follow_hints(tab)
  expect tab.is_visible("It's a match!")

  // A rescue says nothing about the painter's own eye.
  tab.click("Habits")
  expect tab.count(css(".eye")) == 0
}

test "a rescue can't replace a bucket that's been started" {
  tab = open_tab("/")
  scoop(tab, "y")
  tab.click("Habits")
  expect tab.is_disabled("Rescue a bucket from blue")
  tab.click("Wall")
  expect tab.is_visible("1 of 24 scoops")
}

test "the eye is judged by first calls, and opposite misses don't cancel out" {
  tab = open_tab("/")
  call(tab, "yr")  // The parts are -6.4, -4.13 and 2.05.
  call(tab, "yyyy")
  tab.click("Carry on")
  botch(tab, "wbb")  // They're -13.0, 2.45 and 3.70.
  call(tab, "wwyyyyb")
  tab.click("Habits")
  expect text_of(tab, ".eye h3 span") == "6.5 points | 2.2 points | 1.9 points"
  expect tab.attribute(css("meter[aria-label=Lightness]"), "value")?.first_bytes(4) == "6.46"
  expect text_of(tab, ".eye p")
    == "It was too dark in 2 of 3. | It was too red in 1 of 3. | It was too vivid in 2 of 3."
  expect tab.attribute(css("[data-fault=blue] .marks"), "aria-label") == "1 of the last 3"
}

test "a rescue on a patch that's already painted is called a second coat" {
  tab = open_tab("/")
  var labeled = List<Bool>()
  for _ in 0..3 {
    tab.click("Habits")
    tab.click("Rescue a bucket from black")
    labeled.push(tab.is_visible("Second coat"))
    call(tab, "k")
    tab.click("Leave the seam")
    expect not tab.is_visible("Second coat")
  }

  // Only the cloud and the gull are dull enough to take any black.
  expect labeled == [false, false, true]
  expect tab.is_visible("The Harbor · 2 of 6 patches painted")
}

test "an eye that has never been off is told so" {
  tab = open_tab("/")
  call(tab, "yyyyyr")
  tab.click("Habits")
  expect tab.texts(css(".eye p")) == List.filled(3, "It was close every time.")
}

test "falling short on a rescue is no habit of a paint that the painter never touched" {
  paint = each("blue", "black")
  tab = open_tab("/")
  for _ in 0..2 {
    tab.click("Habits")
    tab.click("Rescue a bucket from {paint}")
    call(tab, "w")
    expect tab.is_visible("There's too much {paint} in it.")
    tab.click("Leave the seam")
  }

  tab.click("Habits")
  expect tab.attribute(css("[data-fault={paint}] .marks"), "aria-label") == "0 of the last 0"
}

test "failed rescues get no mark and leave a habit as it was, and a matched one is clean" {
  tab = open_tab("/")
  botch(tab, "bb")
  call(tab, "bb")
  tab.click("Leave the seam")
  for _ in 0..4 {
    for label in ["Habits", "Rescue a bucket from blue"] { tab.click(label) }
    call(tab, "kkk")
    tab.click("Leave the seam")
  }

  tab.click("Logbook")
  expect text_of(tab, ".stats dd") == "0 of 6 | 0 | 0"
  tab.click("Habits")
  expect text_of(tab, "[data-fault=blue] .badge") == "Habit"
  expect tab.attribute(css("[data-fault=blue] .marks"), "aria-label") == "2 of the last 2"
  expect tab.count(css("[data-fault=blue] :is(.slip, .clean)")) == 2
  expect text_of(tab, "hgroup p").contains("one that misses without a slip gets no mark.")

  tab.click("Rescue a bucket from blue")
  call_our_answer(tab)
  tab.click("Habits")
  expect text_of(tab, "[data-fault=blue] .badge") == "Habit"
  expect tab.attribute(css("[data-fault=blue] .marks"), "aria-label") == "2 of the last 3"
}
