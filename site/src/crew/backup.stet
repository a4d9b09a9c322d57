// The file in which a painter takes their progress to another browser.
import json { Json }
import unicode
import ../drill/progress { Progress }
import ./names

pub data Backup { name: Text, progress: Progress }

pub Backup is Json { is_saved = true }

pub fn Backup.text(self) -> Text { json.encode(self) }

// It's none if any part is damaged. Nothing is salvaged, since a file has to give back just what
// was saved.
pub fn Backup.read(text: Str) -> Backup? {
  claim if result is some(found) { json.try_decode<Backup>(text) == found }

  backup = try json.try_decode<Backup>(text)
  _ = names.checked(backup.name, []) catch _ { return none }
  backup
}

pub proof fn gives_back_what_was_saved(saved: Backup) {
  require 1 <= unicode.grapheme_count(unicode.trim(saved.name)) <= 20
  claim Backup.read(saved.text()) == saved
}
