// The file in which a painter takes their progress to another browser.
import json { Json }
import ../drill/progress { Progress }
import ./names

pub data Backup { name: Text, progress: Progress }

pub Backup is Json { is_saved = true }

pub fn Backup.text(self) -> Text { json.encode(self) }

// It's none if any part is damaged. Nothing is salvaged, since a file has to give back just what
// was saved.
pub fn Backup.read(text: Str) -> Backup? {
  backup = try json.try_decode<Backup>(text)
  _ = names.checked(backup.name, []) catch _ { return none }
  backup
}
