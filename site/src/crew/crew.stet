// The painters who share a browser, as one tab knows them.
import crc
import json { Json }
import unicode { name_key }
import ./id { Id }
import ./names { Name, SavedName }
import ./refusal { Refusal }
import ./save { Save }

pub const largest_crew = 12

// The texts that the browser holds for one painter.
pub data Stored { id: Id, name: Text?, progress: Text? }

// The seal shows which of two painters was given a name, if damage gives it to both.
data Label { name: Text, seal: u32? = none }

Label is Json { is_saved = true }

fn seal(id: Id, name: Str) -> u32 { crc.crc32(0, "{id.key(:name)} {name}") }

pub fn name_text(id: Id, name: Str) -> Text { json.encode(Label { name, seal: seal(id, name) }) }

fn Stored.saved_name(self) -> SavedName? {
  label = try json.try_decode<Label>(try @name)
  name = names.checked(label.name, []) catch _ { return none }
  SavedName { name: Name(name), is_sealed: label.seal == seal(@id, name) }
}

// A name that isn't `saved` is a stand-in. The first painter's is `unset` until it's first saved.
pub type Naming = saved | unset | lost

pub data Painter { key id: Id, name: Text, naming: Naming, save: Save }

pub type Crew { pub readonly painters: List<Painter> }
  // No two painters have the same name, whatever has happened to their saves.
  claim every later, painter in @painters {
    every earlier in 0..later { name_key(@painters[earlier].name) != name_key(painter.name) }
  }

// The crew that a tab opens with.
pub fn Crew.new(stored: [Stored]) -> Crew { gathered(stored, []) }

pub fn Crew.catch_up(edit self, stored: [Stored]) { self = gathered(stored, @painters) }

fn gathered(stored: [Stored], known: [Painter]) -> Crew {
  // What's made of a painter's progress depends on nobody else's texts.
  claim result.painters.size == stored.size and every at, texts in stored {
    result.painters[at].id == texts.id and result.painters[at].save == save_of(texts, known)
  }

  saved_names = stored.map(texts => texts.saved_name())
  called = names.settled(saved_names)
  painters = List.filled_by(stored.size, at => {
    texts = stored[at]
    naming: Naming = if names.keeps_name(saved_names, at) {
      :saved
    } else if texts.id == id.first_id and texts.name is none {
      :unset
    } else {
      :lost
    }

    Painter { id: texts.id, name: called[at].text, naming, save: save_of(texts, known) }
  })

  Crew { painters }
}

fn save_of(texts: Stored, known: [Painter]) -> Save {
  claim result
    == (known.first_where(it => it.id == texts.id)?.save else Save()).caught_up(texts.progress)

  painter = known.first_where(it => it.id == texts.id) else return Save().caught_up(texts.progress)

  painter.save.caught_up(texts.progress)
}

pub fn Crew.find(self, wanted: Id) -> read Painter? {
  @painters.first_where(painter => painter.id == wanted)
}

pub fn Crew.set_save(edit self, own: Id, take save: Save) {
  claim @painters.size == old @painters.size
  claim every at, painter in old @painters { painter.id == own or @painters[at] == painter }

  at = @painters.find_where(painter => painter.id == own) else return
  @painters[at].save = save
}

// The id and the name of a painter who's to be added. `token` is a random number.
pub fn Crew.admit(self, typed: Str, token: Int) -> (Id, Text) fails Refusal {
  claim succeeds
    == (@painters.size < 12 and names.is_allowed(typed, @painters.map(painter => painter.name)))

  // They're listed last, and so can't be taken for anyone who's there.
  claim if succeeds {
    every painter in @painters { painter.id.place < result.0.place }
  }

  if @painters.size >= largest_crew { fail Refusal.full_crew }
  name = names.checked(typed, @painters.map(painter => painter.name))
  last_place = @painters.map(painter => painter.id.place).max() else 0
  (Id { place: last_place + 1, token }, name)
}

// What that painter is to be called. Their own name isn't in the way.
pub fn Crew.new_name(self, own: Id, typed: Str) -> Text fails Refusal {
  spec others = @painters.filter(painter => painter.id != own).map(painter => painter.name)
  claim succeeds
    == (@painters.any(painter => painter.id == own) and names.is_allowed(typed, others))

  if @find(own) is none { fail Refusal.gone }
  names.checked(typed, @painters.filter(painter => painter.id != own).map(painter => painter.name))
}

pub fn Crew.can_lose_one(self) -> Bool { @painters.size > 1 }
