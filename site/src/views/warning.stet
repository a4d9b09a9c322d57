// What a painter is told about a save that's damaged, or that the browser refused.
import ../crew/crew { Crew, Painter }
import ../crew/id { Id }
import ../crew/save { Damage }
import ../drill/salvage { Loss }
import ./words { capitalized, listed }

pub fn warning(painter: Painter) -> Text? {
  var sentences = List<Text>()
  if painter.naming == :lost {
    sentences.push(
      "A saved name couldn't be read or was taken, so that painter is now {painter.name}."
    )
  }

  if painter.save.held?.damage is some(damage) {
    sentences.push(about_progress(painter.name, damage))
  }

  if sentences.is_empty() { none } else { sentences.join(" ") }
}

// It's none unless that painter has moves that aren't saved.
pub fn unsaved_warning(crew: Crew, id: Id) -> Text? {
  painter = try crew.find(id)
  if not painter.save.is_unsaved() { return none }
  "{painter.name}'s moves couldn't be saved on this device. They can save to a file from Crew."
}

fn about_progress(name: Str, damage: Damage) -> Text {
  :partial(losses, is_renumbered) = damage
    else return "{name}'s saved progress couldn't be read, and their next move will replace it. "
      + "If this tab has been open for a while, try reloading first."

  var text = "Some of {name}'s saved progress couldn't be read."
  if not losses.is_empty() {
    lost = capitalized(listed(losses.map(loss => "{part_name(loss)}")))
    text += " {lost} {if losses.size == 1 { "was" } else { "were" }} lost."
  }

  if is_renumbered { text += " The logbook's rounds were numbered afresh." }
  text + " Their next move will replace that save."
}

table part_name(loss: Loss) -> Str {
  :logbook      => "the logbook"
  :some_entries => "part of the logbook"
  :wall         => "the wall"
  :round        => "the bucket"
  :choice       => "the choice of size"
}
