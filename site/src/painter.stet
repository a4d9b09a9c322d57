// The page's state, which is the crew and this tab's turn. Each change is saved in the browser at
// once. The views read it, and change it only by the functions here.
import json
import storage
import ./crew/backup { Backup }
import ./crew/crew { Crew, Painter }
import ./crew/device
import ./crew/id { Id }
import ./crew/refusal { Refusal }
import ./crew/save { Save }
import ./drill/progress { Move, Progress }

pub var everyone = Crew(device.read_all())

// It's none from when this tab's painter is removed until someone is chosen.
pub var turn: Id? = opening_turn()

pub live current = if @turn is some(id) { @everyone.find(id) } else { none }

// The painters whose moves have just stopped being saved, until warnings.stet takes them.
pub var unwarned = List<Id>()

live other_tabs = storage.watch("", on.outside_change: catch_up())

fn opening_turn() -> Id {
  if device.read_turn() is some(id) and @everyone.find(id) is not none { return id }
  @everyone.painters[0].id
}

// Every change begins with this, since a tab that was frozen may have missed another's writes.
fn catch_up() {
  @everyone.catch_up(device.read_all())
  if @current is none { @turn = none }
}

// Takes a painter off the list of those who are due a warning.
pub fn take_unwarned() -> Id? { @unwarned.pop() }

pub fn play(move: Move) {
  claim before device.write_progress(id, _, _) { old @turn == id }
  claim before Crew.set_save(_, id, _) { old @turn == id }

  catch_up()
  painter = @current else return
  var progress = copy painter.save.progress
  progress.play(move)
  save_progress(painter, progress)
}

pub fn start_over(id: Id) {
  claim before device.start_over(written, _) { written == id }
  claim before Crew.set_save(_, changed, _) { changed == id }

  catch_up()
  if @everyone.find(id) is some(painter) { save_blank_progress(painter) }
}

fn save_progress(painter: Painter, progress: Progress) {
  // The browser takes the progress or a warning is due, unless the painter's last was refused too.
  claim Storage.set(:local, painter.id.key(:progress), json.encode(progress)) returned true
    or @unwarned.has(painter.id)
    or painter.save.is_unsaved()

  after_saving(painter, device.write_progress(painter.id, painter.save, progress))
}

fn save_blank_progress(painter: Painter) {
  claim Storage.set(:local, painter.id.key(:progress), json.encode(Progress())) returned true
    or @unwarned.has(painter.id)
    or painter.save.is_unsaved()

  after_saving(painter, device.start_over(painter.id, painter.save))
}

// The tab goes on from the new save, whether or not the browser took it. A stand-in name is stored
// along with it.
fn after_saving(painter: Painter, take save: Save) {
  if save.is_unsaved() and not painter.save.is_unsaved() { @unwarned.push(painter.id) }
  @everyone.set_save(painter.id, save)
  if painter.naming != :saved and device.write_name(painter.id, painter.name) { catch_up() }
}

// Returns false if that painter has been removed.
pub fn choose(id: Id) -> Bool {
  catch_up()
  if @everyone.find(id) is none { return false }
  @turn = id
  device.write_turn(id)
  true
}

pub fn add(typed: Str, progress: Progress) fails Refusal {
  // It writes only under an id that the crew has just given out.
  claim before device.create(id, _, _) {
    any Crew.admit returned (admitted, _) { admitted == id }
  }

  catch_up()
  (id, name) = @everyone.admit(typed, Random.below(1 << 50))
  if not (save_stand_ins() and device.create(id, name, progress)) { fail Refusal.not_stored }
  _ = choose(id)
}

pub fn rename(id: Id, typed: Str) fails Refusal {
  catch_up()
  name = @everyone.new_name(id, typed)
  if not (save_stand_ins() and device.write_name(id, name)) { fail Refusal.not_stored }
  catch_up()
}

pub fn remove(id: Id) fails Refusal {
  claim before device.erase(erased) { erased == id }

  catch_up()
  if @everyone.find(id) is none { return }
  if not @everyone.can_lose_one() { fail Refusal.only_painter }

  // A browser that's full has to be able to lose a painter.
  _ = save_stand_ins()
  device.erase(id)
  catch_up()
}

pub fn save_to_file(id: Id) {
  catch_up()
  painter = @everyone.find(id) else return
  text = Backup { name: painter.name, progress: painter.save.progress }.text()
  Files.download(Files.from_bytes("{painter.name}.json", "application/json", text))
}

// A stand-in name depends on the others' names, so it's saved before those change. That also keeps
// a first painter who has nothing else saved. Returns false if the browser wouldn't store one.
fn save_stand_ins() -> Bool {
  @everyone.painters.all(it => it.naming == :saved or device.write_name(it.id, it.name))
}
