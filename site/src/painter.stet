// The page's state, which is saved in the browser after every move. The views read it, and change
// it only by the functions here.
import json
import storage
import widgets/toasts
import ./drill/progress { Move, Progress }
import ./drill/salvage { Loss, Salvage }
import ./views/words { capitalized, listed }

const key = "progress"

// What can be kept of the save, if it was damaged when this tab last found it changed.
var salvaged = salvage_save()

live other_tabs = storage.watch(key, on.outside_change: @salvaged = salvage_save())

// A slot shows its default only while it has read no good save, so an open tab goes on from its
// last one. The next move sets damaged text aside.
live saved = storage.slot(key, @salvaged?.progress else Progress())

pub live current = @saved.value

fn salvage_save() -> Salvage? {
  text = try Storage.get(:local, key)
  if json.try_decode<Progress>(text) is none { salvage.salvage(text) } else { none }
}

// A save that a newer version of the page wrote is still there until the next move.
task warn_of_unreadable_save {
  run while @saved.is_unreadable
  restart on @salvaged

  toasts.show(
    warning(if @saved.found is none { @salvaged } else { none }),
    kind: :error,
    duration: 0s,
  )
}

fn warning(shown: Salvage?) -> Text {
  Salvage { losses, is_renumbered, .. } = shown
    else return "Your saved progress couldn't be read, and your next move will replace it. "
      + "If this tab has been open for a while, try reloading first."

  var text = "Some of your saved progress couldn't be read."
  if not losses.is_empty() {
    lost = capitalized(listed(losses.map(loss => "{part_name(loss)}")))
    text += " {lost} {if losses.size == 1 { "was" } else { "were" }} lost."
  }

  if is_renumbered { text += " The logbook's rounds were numbered afresh." }
  text + " Your next move will replace that save."
}

table part_name(loss: Loss) -> Str {
  :logbook      => "the logbook"
  :some_entries => "part of the logbook"
  :wall         => "the wall"
  :round        => "the bucket"
}

pub fn play(move: Move) { @saved.change(it => it.play(move)) }

pub fn start_over() { @saved.set(Progress()) }
