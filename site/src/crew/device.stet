// Reads and writes the browser's storage. A storage.slot has one key for as long as it lasts, and
// painters come and go, so this does for each painter what a slot would.
import json
import ../drill/progress { Progress }
import ./crew { Stored, name_text }
import ./id { Id, ids_in, owner }
import ./save { Save }

pub fn read_all() -> List<Stored> {
  ids_in(Storage.keys(:local)).map(id => Stored {
    id,
    name: Storage.get(:local, id.key(:name)),
    progress: Storage.get(:local, id.key(:progress)),
  })
}

// Stores a painter's progress in place of `before`, and returns what the tab then knows. A
// painter who `is_starting_over` has agreed to lose what's there.
pub fn write_progress(
  id: Id,
  before: Save,
  progress: Progress,
  is_starting_over: Bool = false,
) -> Save {
  claim before Storage.set(_, written, _) { id.has_key(written) }
  claim result.progress == progress

  // It counts as saved just if the browser took it.
  claim result.is_unsaved
    == not Storage.set(:local, id.key(:progress), json.encode(progress)) returned true

  // No move writes over a damaged text until the browser has taken a copy of it.
  claim before Storage.set(_, written, _) {
    written != id.key(:progress)
      or is_starting_over
      or before.damage is none
      or before.text is none
      or Storage.set(:local, "{written}.unread", before.text) returned true
  }

  key = id.key(:progress)
  if before.text is some(earlier) {
    if before.damage is not none {
      is_copied = Storage.set(:local, "{key}.unread", earlier)
      if not (is_copied or is_starting_over) { return before.refused(progress) }
    }

    if before.is_foreign { _ = Storage.set(:local, "{key}.replaced", earlier) }
  }

  text = json.encode(progress)
  if Storage.set(:local, key, text) {
    Save { progress, text, is_trusted: true }
  } else {
    before.refused(progress)
  }
}

// Returns false if the browser wouldn't store it.
pub fn write_name(id: Id, name: Str) -> Bool {
  claim before Storage.set(_, written, _) { written == id.key(:name) }

  Storage.set(:local, id.key(:name), name_text(id, name))
}

// Stores a new painter whole or not at all, and returns false if the browser wouldn't.
pub fn create(id: Id, name: Str, progress: Progress) -> Bool {
  claim before Storage.set(_, written, _) { id.has_key(written) }

  is_stored = write_name(id, name) and not write_progress(id, Save(), progress).is_unsaved
  if not is_stored { erase(id) }
  is_stored
}

// The name goes last, so that another tab never finds progress that has lost its name.
pub fn erase(id: Id) {
  claim before Storage.set(_, written, _) { id.has_key(written) }

  key = id.key(:progress)
  for erased in ["{key}.unread", "{key}.replaced", key, id.key(:name)] {
    _ = Storage.set(:local, erased, none)
  }
}

const turn_key = "turn"

// The painter who was last chosen in any tab, who may have been removed since.
pub fn read_turn() -> Id? { owner(try Storage.get(:local, turn_key)) }

// If this can't be stored, the next tab to open just starts with someone else.
pub fn write_turn(id: Id) {
  claim before Storage.set(_, written, _) {
    every anyone: Id { not anyone.has_key(written) }
  }

  _ = Storage.set(:local, turn_key, id.key(:name))
}
