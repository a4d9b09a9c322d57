import widgets/dialog
import widgets/shortcuts
import widgets/tabs
import widgets/toasts
import widgets/tooltips
import ./crew/device
import ./drill/progress { Move }
import ./keys
import ./painter
import ./views/habit_cards { HabitCards }
import ./views/logbook { Logbook }
import ./views/mixing { Mixing }
import ./views/roster { Roster }

// Nothing starts a painter over, or removes one, unless someone has said yes to a dialog first.
claim before painter.start_over(_) { dialog.confirm returned true }
claim before painter.remove(_) { dialog.confirm returned true }

// Saved progress is written only by a move, by starting over and by adding a painter. It's erased
// only by removing one, or by taking back one who couldn't be added.
claim never uses Storage.set except [
  device.write_progress,
  device.start_over,
  device.write_name,
  device.write_turn,
  device.erase,
]

claim never uses device.write_progress except [painter.play, device.create]
claim never uses device.start_over except [painter.start_over]
claim never uses device.erase except [painter.remove, device.create]
claim never uses device.create except [painter.add]

table Screen | label: Str {
  wall       | "Wall"
  habits     | "Habits"
  logbook    | "Logbook"
  crew       | "Crew"
}

view Page() {
  var screen = Screen.wall
  var listener = shortcuts.Listener()

  // The other screens are a painter's own, so they wait until someone is chosen.
  live shown = if painter.current is none { Screen.crew } else { @screen }
  live closed = Screen.all.filter(it => it != :crew and painter.current is none).map(it => Int(it))

  fn press(event: KeyEvent) {
    if @shown != :wall or event.repeat { return }
    if @listener.press(event, keys.commands()) is some(move) { painter.play(move) }
  }

  // On a phone, the button that leads here may be far down its screen.
  fn go_to_wall() {
    @screen = :wall
    Window.scroll_into_view("top")
  }

  fn begin_round(move: Move) {
    painter.play(move)
    go_to_wall()
  }

  <div class="page" on.keydown={press(event)}>
    <header id="top" class="masthead">
      <hgroup>
        <h1>"Mixing to Match the Wall"</h1>
        <p class="turn" role="status">
          if painter.current is some(current) {
            <b>{current.name}</b> "'s turn"
          } else {
            "Nobody's turn"
          }
        </p>
      </hgroup>
      <tabs.Tabs
        id="screens"
        aria-label="Screens"
        items={Screen.all}
        selected={@shown}
        disabled={@closed}
        on.select={@screen = value}
      >
        view label(tab) { {tab.label} }
      </tabs.Tabs>
    </header>
    <main>
      <tabs.Panel id="screens">
        match (@screen, painter.current) {
          (:crew, _) | (_, none) => <Roster on.choose={go_to_wall()}/>
          (:wall, some(current)) => <Mixing
            key={current.id}
            progress={current.save.progress}
            on.carry_on={begin_round(:next)}
          />
          (:habits, some(current)) => <HabitCards
            progress={current.save.progress}
            on.practice={begin_round(:practice(value))}
          />
          (:logbook, some(current)) => <Logbook
            key={current.id}
            owner={current}
            on.start_over={go_to_wall()}
          />
        }
      </tabs.Panel>
    </main>
    <dialog.ConfirmDialog/>
    <toasts.ToastList/>
    <tooltips.Tooltips/>
  </div>
}
