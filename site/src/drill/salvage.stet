// What can be kept of a damaged save. Its logbook, its wall and its round are judged separately.
import json { Json }
import ../murals/mural { PatchNumber }
import ./entry { Entry }
import ./history
import ./progress { Progress }
import ./round { Round }
import ./wall { Wall }

pub type Loss = logbook | some_entries | wall | round

pub data Salvage { progress: Progress, losses: List<Loss>, is_renumbered: Bool }

// Each part of a save, and each entry of its logbook, is none if it couldn't be read.
data Parts { log: List<Entry?>?, wall: Wall?, patch: PatchNumber?, round: Round? }

// It's none if the text isn't JSON, and so has no parts.
pub fn salvage(text: Str) -> Salvage? {
  // A name that's repeated, or a value that's nested too deep, spoils only the part that it's in.
  options = json.Options { allow_duplicates: true, keep_deeper_raw: true }
  doc = json.parse_with(text, options) catch _ { return none }

  assemble(Parts {
    log: entries_in(doc.at("log")),
    wall: part<Wall>(doc.at("wall")),
    patch: PatchNumber.of(doc.at("patch").as_int() else -1),
    round: part<Round>(doc.at("round")),
  })
}

fn part<T: Json + Owned>(node: json.Node) -> T? {
  some(node.decode<T>()) catch _ { none }
}

fn entries_in(node: json.Node) -> List<Entry?>? {
  var entries = List<Entry?>()
  for item in try node.as_list() { entries.push(part<Entry>(item)) }
  entries
}

fn assemble(parts: Parts) -> Salvage {
  var losses = List<Loss>()
  entries = parts.log else []
  sound = entries.filter_map(entry => entry).filter(entry => entry.has_sound_counts())
  is_renumbered = not history.is_well_numbered(sound)
  log = if is_renumbered { history.renumbered(sound) } else { sound }
  if log.size < entries.size or parts.log is none {
    losses.push(if log.is_empty() { :logbook } else { :some_entries })
  }

  if parts.wall is none { losses.push(:wall) }
  if resumed(parts, log) is some(progress) { return Salvage { progress, losses, is_renumbered } }
  losses.push(:round)
  Salvage { progress: Progress.dealt_on(parts.wall else Wall {}, log), losses, is_renumbered }
}

fn resumed(parts: Parts, log: [Entry]) -> Progress? {
  proved require history.is_sound(log)

  Progress.resumed(try parts.wall, try parts.patch, try parts.round, log)
}
