// The page's state, which is the crew and this tab's turn. Each change is saved in the browser at
// once. The views read it, and change it only by the functions here.
import storage
import widgets/toasts
import ./crew/crew { Crew, Painter }
import ./crew/device
import ./crew/id { Id }
import ./drill/progress { Move, Progress }
import ./views/warning { warning }

pub var everyone = Crew(device.read_all())

// It's none from when this tab's painter is removed until someone is chosen.
pub var turn: Id? = @everyone.painters[0].id

pub live current = if @turn is some(id) { @everyone.find(id) } else { none }

live other_tabs = storage.watch("", on.outside_change: catch_up())

// Every change begins with this, since a tab that was frozen may have missed another's writes.
fn catch_up() {
  @everyone.catch_up(device.read_all())
  if @current is none { @turn = none }
}

// A save that a newer version of the page wrote is still there until its painter's next move.
task warn_of_damage {
  run while @current is some(painter) and warning(painter) is some(text)

  toasts.show(text, kind: :error, duration: 0s)
}

task warn_of_unsaved_moves {
  run while @everyone.painters.any(painter => painter.save.is_unsaved)

  text = "Your changes couldn't be saved on this device."
  _ = await toasts.show_with_button(text, "OK", kind: :error, duration: 0s)
}

pub fn play(move: Move) {
  catch_up()
  painter = @current else return
  var progress = copy painter.save.progress
  progress.play(move)
  keep(painter, progress)
}

pub fn start_over(id: Id) {
  catch_up()
  if @everyone.find(id) is some(painter) { keep(painter, Progress()) }
}

fn keep(painter: Painter, progress: Progress) {
  @everyone.set_save(painter.id, device.write_progress(painter.id, painter.save, progress))
  if painter.naming != :saved and device.write_name(painter.id, painter.name) { catch_up() }
}
