// What can be kept of a damaged save. Its logbook, its wall, its round and its choice of bucket are
// judged separately.
import json { Json }
import ../murals/mural { PatchNumber }
import ../paint/recipe { BucketSize }
import ./entry { Entry }
import ./history
import ./progress { Progress }
import ./round { Round }
import ./wall { Wall }

pub type Loss = logbook | some_entries | wall | round | choice

pub data Salvage { progress: Progress, losses: List<Loss>, is_renumbered: Bool }

// Each part of a save, and each entry of its logbook, is none if it couldn't be read. A choice
// that was never made is `some(none)`.
data Parts {
  log: List<Entry?>?,
  wall: Wall?,
  patch: PatchNumber?,
  round: Round?,
  choice: BucketSize??,
}

// It's none if the text isn't JSON, and so has no parts.
pub fn salvage(text: Str) -> Salvage? {
  // A name that's repeated, or a value that's nested too deep, spoils only the part that it's in.
  options = json.Options { allow_duplicates: true, keep_deeper_raw: true }
  doc = json.parse_with(text, options) catch _ { return none }

  assemble(Parts {
    log: entries_in(doc.at("log")),
    wall: part<Wall>(doc.at("wall")),
    patch: patch_in(doc.at("patch")),
    round: part<Round>(doc.at("round")),
    choice: choice_in(doc.at("choice")),
  })
}

fn part<T: Json + Owned>(node: json.Node) -> T? {
  some(node.decode<T>()) catch _ { none }
}

fn patch_in(node: json.Node) -> PatchNumber? { PatchNumber.of(try node.as_int()) }

fn choice_in(node: json.Node) -> BucketSize?? {
  if node.has_value() { part<BucketSize?>(node) } else { some(none) }
}

fn entries_in(node: json.Node) -> List<Entry?>? {
  var entries = List<Entry?>()
  for item in try node.as_list() { entries.push(part<Entry>(item)) }
  entries
}

fn assemble(parts: Parts) -> Salvage {
  // Every sound entry is kept, in order, whatever has happened to the rest. Only its number may
  // change, and only if the numbers were bad.
  spec readable = (parts.log else []).filter_map(entry => entry)
  spec owed = readable.filter(entry => entry.has_sound_counts())
  claim result.is_renumbered != history.is_well_numbered(owed)
  claim result.progress.log.size == owed.size and every at, entry in owed {
    result.progress.log[at]
      == if result.is_renumbered { Entry { ..entry, number: at + 1 } } else { entry }
  }

  // A round is kept just if it fits a wall that was kept. Otherwise there's a fresh mix on the
  // first bare patch of that wall, of the next if it's finished, or of the first if it was lost.
  claim if parts.wall is some(wall)
      and parts.patch is some(patch)
      and parts.round is some(round)
      and round.job.target == wall.target(patch) {
    (result.progress.wall, result.progress.patch, result.progress.round) == (wall, patch, round)
      and not result.losses.has(:round)
  } else {
    result.progress.is_fresh_on(parts.wall else Wall {}) and result.losses.has(:round)
  }

  // The choice of bucket is kept if it can be read, and is otherwise the big one.
  claim result.progress.chosen_size() == if parts.choice is some(some(size)) { size } else { :big }

  // The painter is told of every other loss too, and of none that didn't happen.
  spec has_lost_entries = parts.log is none or owed.size < (parts.log else []).size
  claim result.losses.has(:wall) == (parts.wall is none)
  claim result.losses.has(:choice) == (parts.choice is none)
  claim result.losses.has(:logbook) == (has_lost_entries and owed.is_empty())
  claim result.losses.has(:some_entries) == (has_lost_entries and not owed.is_empty())

  var losses = List<Loss>()
  entries = parts.log else []
  sound = entries.filter_map(entry => entry).filter(entry => entry.has_sound_counts())
  is_renumbered = not history.is_well_numbered(sound)
  log = if is_renumbered { history.renumbered(sound) } else { sound }
  if log.size < entries.size or parts.log is none {
    losses.push(if log.is_empty() { :logbook } else { :some_entries })
  }

  choice = parts.choice else none
  if parts.choice is none { losses.push(:choice) }
  if parts.wall is none { losses.push(:wall) }
  if resumed(parts, log, choice) is some(progress) {
    return Salvage { progress, losses, is_renumbered }
  }

  losses.push(:round)
  Salvage {
    progress: Progress.dealt_on(parts.wall else Wall {}, log, choice),
    losses,
    is_renumbered,
  }
}

fn resumed(parts: Parts, log: [Entry], choice: BucketSize?) -> Progress? {
  proved require history.is_sound(log)

  Progress.resumed(try parts.wall, try parts.patch, try parts.round, log, choice)
}
