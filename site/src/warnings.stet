// The two warnings about saving, with their words and when they show. One is of a save that's
// damaged, and the other is of moves that the browser refused.
import widgets/toasts
import ./crew/crew { Painter }
import ./crew/id { Id }
import ./crew/save { Damage }
import ./drill/salvage { Loss }
import ./painter
import ./views/words { capitalized, listed }

// Shows a painter's damage warning whenever their turn comes, and again if its words change. Each
// one stays until it's dismissed.
task warn_of_damage {
  run while painter.current is some(current) and damage_warning(current) is some(text)

  toasts.show(text, kind: :error, duration: 0s)
}

// It's none unless the painter's saved name or progress is damaged.
pub fn damage_warning(member: Painter) -> Text? {
  var sentences = List<Text>()
  if member.naming == :lost {
    sentences.push(
      "A saved name couldn't be read or was taken, so that painter is now {member.name}."
    )
  }

  if member.save.held?.damage is some(damage) {
    sentences.push(about_progress(member.name, damage))
  }

  if sentences.is_empty() { none } else { sentences.join(" ") }
}

fn about_progress(name: Str, damage: Damage) -> Text {
  :partial(losses, is_renumbered) = damage
    else return "{name}'s saved progress couldn't be read, and their next move will replace it. "
      + "If this tab has been open for a while, try reloading first."

  var text = "Some of {name}'s saved progress couldn't be read."
  if not losses.is_empty() {
    lost = capitalized(listed(losses.map(loss => "{part_name(loss)}")))
    text += " {lost} {if losses.size == 1 { "was" } else { "were" }} lost."
  }

  if is_renumbered { text += " The logbook's rounds were numbered afresh." }
  text + " Their next move will replace that save."
}

table part_name(loss: Loss) -> Str {
  :logbook      => "the logbook"
  :some_entries => "part of the logbook"
  :wall         => "the wall"
  :round        => "the bucket"
  :choice       => "the choice of size"
}

// This isn't done by the move itself, since showing a toast may run other code in the middle of it.
task begin_unsaved_warnings {
  run while not painter.unwarned.is_empty()

  while painter.take_unwarned() is some(id) { warn_of_unsaved_moves(id) }
}

// The warning shows until it's dismissed or the painter is saved, and follows a change of name.
action warn_of_unsaved_moves(id: Id) {
  restart if running for id

  while unsaved_warning(id) is some(text) {
    is_dismissed = await race(
      () => {
        _ = await toasts.show_with_button(text, "OK", kind: :error, duration: 0s)
        true
      },
      () => {
        await until unsaved_warning(id) != text
        false
      },
    )

    if is_dismissed { return }
  }
}

// It's none unless that painter has moves that aren't saved.
fn unsaved_warning(id: Id) -> Text? {
  member = try painter.everyone.find(id)
  if not member.save.is_unsaved() { return none }
  "{member.name}'s moves couldn't be saved on this device. They can save to a file from Crew."
}
