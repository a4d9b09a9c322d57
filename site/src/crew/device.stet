// Reads and writes the browser's storage. A storage.slot has one key for as long as it lasts, and
// painters come and go, so this does for each painter what a slot would.
import json
import ../drill/progress { Progress }
import ./crew { Stored, name_text }
import ./id { Aside, Id, ids_in, owner }
import ./save { Held, Save }

pub fn read_all() -> List<Stored> {
  ids_in(Storage.keys(:local)).map(id => Stored {
    id,
    name: Storage.get(:local, id.key(:name)),
    progress: Storage.get(:local, id.key(:progress)),
  })
}

// Stores a painter's progress in place of `before`, and returns what the tab then knows.
pub fn write_progress(id: Id, before: Save, progress: Progress) -> Save {
  claim before Storage.set(_, written, _) { id.has_key(written) }
  claim result.progress == progress

  // It counts as saved just if the browser took it.
  claim result.is_unsaved()
    == not Storage.set(:local, id.key(:progress), json.encode(progress)) returned true

  // No move writes over a damaged text until the browser has taken a copy of it.
  claim before Storage.set(_, written, _) {
    written != id.key(:progress)
      or before.held?.damage is none
      or Storage.set(:local, "{written}.unread", before.held?.text) returned true
  }

  if not copy_if_damaged(id, before) { return before.refused(progress) }
  copy_if_foreign(id, before)
  overwrite(id, before, progress)
}

// Stores blank progress in place of `before`. The painter has agreed to lose what's there, so this
// goes ahead even if there's no room for a copy.
pub fn start_over(id: Id, before: Save) -> Save {
  claim before Storage.set(_, written, _) { id.has_key(written) }
  claim result.progress == Progress()
  claim result.is_unsaved()
    == not Storage.set(:local, id.key(:progress), json.encode(Progress())) returned true

  _ = copy_if_damaged(id, before)
  copy_if_foreign(id, before)
  overwrite(id, before, Progress())
}

// Returns false if there's damaged text, and the browser wouldn't store its copy.
fn copy_if_damaged(id: Id, save: Save) -> Bool {
  held = save.held else return true
  held.damage is none or Storage.set(:local, id.aside_key(:unread), held.text)
}

// Nothing waits for this copy, since the page has read all that it knows of in the text.
fn copy_if_foreign(id: Id, save: Save) {
  if save.held is some(held) and held.is_foreign {
    _ = Storage.set(:local, id.aside_key(:replaced), held.text)
  }
}

fn overwrite(id: Id, before: Save, progress: Progress) -> Save {
  text = json.encode(progress)
  if not Storage.set(:local, id.key(:progress), text) { return before.refused(progress) }
  Save { progress, source: :stored, held: Held { text } }
}

// Returns false if the browser wouldn't store it.
pub fn write_name(id: Id, name: Str) -> Bool {
  claim before Storage.set(_, written, _) { written == id.key(:name) }

  Storage.set(:local, id.key(:name), name_text(id, name))
}

// Stores a new painter whole or not at all, and returns false if the browser wouldn't.
pub fn create(id: Id, name: Str, progress: Progress) -> Bool {
  claim before Storage.set(_, written, _) { id.has_key(written) }

  is_stored = write_name(id, name) and not write_progress(id, Save(), progress).is_unsaved()
  if not is_stored { erase(id) }
  is_stored
}

// The name goes last, so that another tab never finds progress that has lost its name.
pub fn erase(id: Id) {
  claim before Storage.set(_, written, _) { id.has_key(written) }

  for aside in Aside.all { _ = Storage.set(:local, id.aside_key(aside), none) }
  _ = Storage.set(:local, id.key(:progress), none)
  _ = Storage.set(:local, id.key(:name), none)
}

const turn_key = "turn"

// The painter who was last chosen in any tab, who may have been removed since.
pub fn read_turn() -> Id? { owner(try Storage.get(:local, turn_key)) }

// If this can't be stored, the next tab to open just starts with someone else.
pub fn write_turn(id: Id) {
  claim before Storage.set(_, written, _) {
    every anyone: Id { not anyone.has_key(written) }
  }

  _ = Storage.set(:local, turn_key, id.key(:name))
}
