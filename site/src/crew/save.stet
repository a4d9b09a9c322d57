// What a tab knows of one painter's progress.
import json
import ../drill/progress { Progress }
import ../drill/salvage { Loss }

// Text is `unreadable` if none of it is in use, and `partial` if its sound parts are.
pub type Damage = unreadable | partial(losses: List<Loss>, is_renumbered: Bool)

// The text that the browser held when this tab last looked.
pub data Held {
  text: Text,
  damage: Damage? = none,
  // Whether the last sound text wasn't what this page would write, as a newer page's may not be.
  // Damage that comes afterward leaves this as it was.
  is_foreign: Bool = false,
}

// Where a tab's progress came from. A `stand_in` is a blank painter or what was salvaged. Progress
// that's `stored` was read from a sound text or written as one, and `unsaved` progress has moves
// that the browser refused.
pub type Source = stand_in | stored | unsaved

pub data Save { progress: Progress, source: Source, held: Held? = none }

pub fn Save.new() -> Save { Save { progress: Progress(), source: :stand_in } }

pub fn Save.is_unsaved(self) -> Bool { @source == :unsaved }

// The save, when this progress couldn't be stored. The browser still holds what it did.
pub fn Save.refused(self, progress: Progress) -> Save {
  Save { ..self, progress, source: :unsaved }
}

// The save, now that the browser holds this text. A tab that has had good progress goes on from
// that, and not from what's left of a damaged text.
pub fn Save.caught_up(self, stored: Text?) -> Save {
  claim result.held?.text == stored
  claim if stored == @held?.text { result == self }

  // A sound text opens whole with no warning, and any other gets one.
  claim if stored != @held?.text and stored is some(text) {
    if json.try_decode<Progress>(text) is some(sound) {
      result.progress == sound and result.held?.damage is none
    } else {
      result.held?.damage is not none and (@source == :stand_in or result.progress == @progress)
    }
  }

  if stored == @held?.text { return self }
  text = stored else return Save()
  if json.try_decode<Progress>(text) is some(progress) {
    is_foreign = json.encode(progress) != text
    return Save { progress, source: :stored, held: Held { text, is_foreign } }
  }

  if @source != :stand_in {
    is_foreign = @held?.is_foreign else false
    return Save { ..self, held: Held { text, damage: :unreadable, is_foreign } }
  }

  kept = salvage.salvage(text)
    else return Save { ..Save(), held: Held { text, damage: :unreadable } }
  damage = Damage.partial(kept.losses, kept.is_renumbered)
  Save { progress: kept.progress, source: :stand_in, held: Held { text, damage } }
}
