// The page's state, which is saved in the browser after every move. The views read it, and change
// it only by the functions here.
import storage
import widgets/toasts
import ./drill/progress { Move, Progress }

live saved = storage.slot("progress", Progress())

pub live current = @saved.value

// A save that a newer version of the page wrote is still there until the next move.
task warn_of_unreadable_save {
  run while @saved.is_unreadable

  toasts.show(
    "Your saved progress couldn't be read, and your next move will replace it. "
      + "If this tab has been open for a while, try reloading first.",
    kind: :error,
    duration: 0s,
  )
}

pub fn play(move: Move) { @saved.change(it => it.play(move)) }

pub fn start_over() { @saved.set(Progress()) }
