// Who a painter is, and the keys that they're saved under. The keys alone say who's in the crew and
// in what order, so there's no list whose damage could cost everyone.

// A later painter has a higher `place`. The random `token` tells them from one who has been
// removed.
pub data Id { place: Int, token: Int }

pub Id is Ordered

// The painter that a new browser has, whose key is the one that the page had before crews.
pub const first_id = Id { place: 0, token: 0 }

pub type Part = name | progress

pub fn Id.key(self, part: Part) -> Text {
  if self == first_id { part.name } else { "{part.name}/{@place}/{@token}" }
}

// A copy of saved progress that's made before it's written over. Damaged text is kept as `unread`,
// and sound text that this page wouldn't have written as `replaced`.
pub type Aside = unread | replaced

pub fn Id.aside_key(self, aside: Aside) -> Text { "{@key(:progress)}.{aside.name}" }

// The painter whose name or progress has this key.
pub fn owner(key: Str) -> Id? {
  id = if key.cut('/') is (_, some(numbers)) { try id_in(numbers) } else { first_id }
  if Part.all.any(part => id.key(part) == key) { id } else { none }
}

fn id_in(numbers: Str) -> Id? {
  (place, some(token)) = numbers.cut('/') else return none
  Id { place: try place.to_int(), token: try token.to_int() }
}

// The painters who have any of these keys, in the order that they were added.
pub fn ids_in(keys: [Text]) -> List<Id> {
  var ids = List<Id>()
  for key in keys {
    if owner(key) is some(id) and not ids.has(id) { ids.push(id) }
  }

  if ids.is_empty() { [first_id] } else { ids.sorted() }
}

// Whether it's one of the keys that a painter's name or progress is kept or set aside under.
pub spec fn Id.has_key(self, key: Str) -> Bool {
  key == @key(:name)
    or key == @key(:progress)
    or key == "{@key(:progress)}.unread"
    or key == "{@key(:progress)}.replaced"
}

pub proof fn no_key_is_shared(own: Id, other: Id, part: Part) {
  claim if own.has_key(other.key(part)) { own == other }
}
