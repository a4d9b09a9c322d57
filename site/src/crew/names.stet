// What a painter may be called, and what they're called when their saved name won't do.
import unicode { grapheme_count, name_key }
import ./refusal { Refusal }

const longest_name = 20

fn is_taken(name: Str, others: [Text]) -> Bool {
  others.any(other => name_key(other) == name_key(name))
}

// The name that was typed, without the spaces at its ends. `others` are the other painters' names.
pub fn checked(typed: Str, others: [Text]) -> Text fails Refusal {
  spec trimmed = unicode.trim(typed)
  claim succeeds
    == (1 <= grapheme_count(trimmed) <= 20
      and every other in others { name_key(other) != name_key(trimmed) })

  claim if succeeds { result == trimmed }

  name = unicode.trim(typed)
  length = grapheme_count(name)
  if length == 0 { fail Refusal.blank_name }
  if length > longest_name { fail Refusal.long_name }
  if is_taken(name, others) { fail Refusal.taken_name }
  name
}

// A name that was read from a save. It's `sealed` if it's still the one that its painter was given.
pub data SavedName { name: Text, is_sealed: Bool }

// Whether that painter has a name that nobody has a better right to. A sealed name comes first, and
// then the painter who was added first.
pub fn keeps_name(saved: [SavedName?], at: Int) -> Bool {
  require 0 <= at < saved.size

  own = saved[at] else return false
  for place, rival in saved {
    other = rival else continue
    is_ahead = if other.is_sealed == own.is_sealed { place < at } else { other.is_sealed }
    if is_ahead and name_key(other.name) == name_key(own.name) { return false }
  }

  true
}

// What each painter is called, given the names that could be read.
pub fn settled(saved: [SavedName?]) -> List<Text> {
  kept =
    List.filled_by(saved.size, at => if keeps_name(saved, at) { saved[at]?.name } else { none })
  var taken = kept.filter_map(name => name), names = List<Text>()
  for own in kept {
    name = own else stand_in(taken)
    if own is none { taken.push(name) }
    names.push(name)
  }

  names
}

fn stand_in(taken: [Text]) -> Text {
  var number = 1
  while is_taken("Painter {number}", taken) { number += 1 }
  "Painter {number}"
}
