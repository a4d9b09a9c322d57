// What a tab knows of one painter's progress.
import json
import ../drill/progress { Progress }
import ../drill/salvage { Loss }

// Text is `unreadable` if none of it is in use, and `partial` if its sound parts are.
pub type Damage = unreadable | partial(losses: List<Loss>, is_renumbered: Bool)

pub data Save {
  progress: Progress,
  // What the browser held when this tab last looked, and what's wrong with that.
  text: Text? = none,
  damage: Damage? = none,
  // Whether the text is sound but isn't what this page would write, as a newer page's may be.
  is_foreign: Bool = false,
  // Whether the progress came from a sound text or from a move, and not from a fresh start or a
  // salvage.
  is_trusted: Bool = false,
  // Whether the latest move couldn't be stored.
  is_unsaved: Bool = false,
}

pub fn Save.new() -> Save { Save { progress: Progress() } }

// The save, when this progress couldn't be stored. The browser still holds what it did.
pub fn Save.refused(self, progress: Progress) -> Save {
  Save { ..self, progress, is_trusted: true, is_unsaved: true }
}

// The save, now that the browser holds this text. A tab that has had good progress goes on from
// that, and not from what's left of a damaged text.
pub fn Save.caught_up(self, stored: Text?) -> Save {
  claim result.text == stored
  claim if stored == @text { result == self }

  // A sound text opens whole with no warning, and any other gets one.
  claim if stored != @text and stored is some(text) {
    if json.try_decode<Progress>(text) is some(sound) {
      result.progress == sound and result.damage is none
    } else {
      result.damage is not none and (not @is_trusted or result.progress == @progress)
    }
  }

  if stored == @text { return self }
  text = stored else return Save()
  if json.try_decode<Progress>(text) is some(progress) {
    return Save { progress, text, is_foreign: json.encode(progress) != text, is_trusted: true }
  }

  if @is_trusted { return Save { ..self, text, damage: :unreadable } }
  kept = salvage.salvage(text) else return Save { ..Save(), text, damage: :unreadable }
  Save { progress: kept.progress, text, damage: :partial(kept.losses, kept.is_renumbered) }
}
