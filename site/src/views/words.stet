// Phrases that several views share.
import ../drill/fault { Fault }

// Joins the items as in "a, b and c".
pub fn listed(items: [Text]) -> Text {
  if items.size < 2 { return items.join("") }
  "{items[..items.size - 1].join(", ")} and {items[items.size - 1]}"
}

pub fn capitalized(phrase: Str) -> Text {
  first = phrase.first_bytes(1)
  first.upper_ascii() + phrase[first.size..]
}

// What the painter is told about a call that shows the fault.
pub table diagnosis(fault: Fault) -> Str {
  :blue     => "There's too much blue in it."
  :black    => "There's too much black in it."
  :surround => "The color around the patch pushes your eye that way."
}

pub table fault_name(fault: Fault) -> Str {
  :blue     => "Overdoing the blue"
  :black    => "Reaching for black"
  :surround => "Fooled by the wall"
}
