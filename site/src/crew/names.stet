// What a painter may be called, and what they're called when their saved name won't do.
import unicode { grapheme_count, name_key }
import ./refusal { Refusal }

const longest_name = 20

pub spec fn is_allowed(typed: Str, others: [Text]) -> Bool {
  name = unicode.trim(typed)
  1 <= grapheme_count(name) <= 20 and every other in others { name_key(other) != name_key(name) }
}

// The name that was typed, without the spaces at its ends. `others` are the other painters' names.
pub fn checked(typed: Str, others: [Text]) -> Text fails Refusal {
  claim succeeds == is_allowed(typed, others)
  claim if succeeds { result == unicode.trim(typed) }

  name = unicode.trim(typed)
  length = grapheme_count(name)
  if length == 0 { fail Refusal.blank_name }
  if length > longest_name { fail Refusal.long_name }
  if others.any(other => name_key(other) == name_key(name)) { fail Refusal.taken_name }
  name
}

// Two names are the same if their keys are.
pub type Name { pub readonly text: Text, pub readonly key: Text }
  claim @key == name_key(@text)

pub fn Name.new(text: Str) -> Name {
  claim result.text == text

  Name { text, key: name_key(text) }
}

pub spec fn are_distinct(names: [Name]) -> Bool {
  every later, name in names {
    every earlier in 0..later { names[earlier].key != name.key }
  }
}

// A name that was read from a save. It's `sealed` if it's still the one that its painter was given.
pub data SavedName { name: Name, is_sealed: Bool }

// Whether that painter has a name that nobody has a better right to. A sealed name comes first, and
// then the painter who was added first.
pub fn keeps_name(saved: [SavedName?], at: Int) -> Bool {
  require 0 <= at < saved.size
  claim result
    == (saved[at] is some(own) and every place, rival in saved {
      if rival is some(other) and place != at and other.name.key == own.name.key {
        (own.is_sealed and not other.is_sealed) or (own.is_sealed == other.is_sealed and at < place)
      }
    })

  own = saved[at] else return false
  for place, rival in saved {
    other = rival else continue
    is_ahead = if other.is_sealed == own.is_sealed { place < at } else { other.is_sealed }
    if is_ahead and other.name.key == own.name.key { return false }
  }

  true
}

// What each painter is called, given the names that could be read.
pub fn settled(saved: [SavedName?]) -> List<Name> {
  claim result.size == saved.size and are_distinct(result)
  claim every at, found in saved {
    if keeps_name(saved, at) { result[at] == found?.name }
  }

  kept =
    List.filled_by(saved.size, at => if keeps_name(saved, at) { saved[at]?.name } else { none })

  reserved = kept.filter_map(name => name)
  var names = List<Name>()
  for at, own in kept {
    invariant names.size == at and are_distinct(names)
    invariant every done, name in names {
      if kept[done] is none { name.is_free_of(reserved) } else { kept[done] == name }
    }

    name = own else stand_in(reserved, names)
    names.push(name)
  }

  names
}

fn Name.is_free_of(self, others: [Name]) -> Bool { others.all(other => other.key != @key) }

// "Painter N", with the lowest number that's neither kept by anyone nor given out already.
fn stand_in(kept: [Name], given: [Name]) -> Name {
  claim result.is_free_of(kept) and result.is_free_of(given)
  claim any lowest: Int {
    lowest >= 1 and result.text == "Painter {lowest}" and every lower in 1..lowest {
      any other in kept + given { other.key == name_key("Painter {lower}") }
    }
  }

  var number = 1
  loop {
    name = Name("Painter {number}")
    if name.is_free_of(kept) and name.is_free_of(given) { return name }
    number += 1
  }
}
