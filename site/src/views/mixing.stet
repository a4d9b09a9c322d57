// The screen where the painter works, with the wall on one side and the bench on the other.
import icons { Icon }
import ../drill/entry { Entry }
import ../drill/fault { Fault }
import ../drill/progress { Progress }
import ../drill/wall { Wall }
import ../murals/mural { patch_count }
import ./bench { Bench }
import ./briefing { Briefing }
import ./habit_marks { HabitMarks }
import ./picture { Gaze, Picture }
import ./review { Review }
import ./verdict { Verdict }

pub view Mixing(progress: Progress, on.carry_on) {
  round = progress.round

  <div class="mixing" class.over={round.is_over()}>
    if progress.wall.is_finished() {
      <FinishedWall wall={progress.wall}/>
    } else {
      <WorkingWall progress={progress}/>
    }
    <div class="work">
      <Bench progress={progress}/>
      if round.is_over() { <Review round={round}/> } else { <Noticed log={progress.log}/> }
    </div>
    <section id="notes" class="notes sheet" aria-label="Notes" aria-live="polite">
      if round.calls().is_empty() {
        <Briefing progress={progress}/>
      } else {
        <Verdict progress={progress} on.carry_on={on.carry_on()}/>
      }
    </section>
  </div>
}

view WorkingWall(progress: Progress) {
  var is_close = false
  var has_card = false

  // The first call has to be by the painter's own eye, or the page would learn nothing from it.
  live has_called = not progress.round.calls().is_empty()

  task put_card_away {
    restart on @has_called

    @has_card = false
  }

  <header>
    <Title progress={progress}/>
    <button class="ghost small" on.click={@is_close = not @is_close}>
      <Icon name={if @is_close { icons.zoom_out } else { icons.zoom_in }}/>
      <span>
        if @is_close { "Step back" } else { "Step closer" }
      </span>
    </button>
    // Tab would skip a disabled button, and with it the tooltip that says what it's waiting for.
    <button
      class="ghost small"
      data-tip="After your first call, see the patch against the bench's gray"
      aria-pressed={@has_card}
      aria-disabled={not @has_called}
      on.click={@has_card = @has_called and not @has_card}
    >
      <Icon name={icons.square_dot}/>
      <span>"Gray card"</span>
    </button>
  </header>

  gaze = Gaze { patch: progress.patch, is_close: @is_close, has_card: @has_card }

  <div class="wall"><Picture wall={progress.wall_now()} gaze={gaze}/></div>
}

view Title(progress: Progress) {
  verb = if progress.round.job.fault is none { "Match" } else { "Rescue" }
  painted = patch_count - progress.wall.bare_patches().size
  is_second_coat = not progress.round.is_over() and progress.wall.coats[progress.patch] is not none

  <hgroup>
    <h2>"{verb} the {progress.motif().noun()}"</h2>
    <p>"{progress.wall.mural().title} · {painted} of {patch_count} patches painted"</p>
    if is_second_coat { <p class="badge">"Second coat"</p> }
  </hgroup>
}

view FinishedWall(wall: Wall) {
  <header>
    <hgroup class="finished">
      <h2>"{wall.mural().title} is finished!"</h2>
      <p>"You matched {wall.matched_count()} of its {patch_count} patches."</p>
    </hgroup>
  </header>
  <div class="wall"><Picture wall={wall}/></div>
}

view Noticed(log: [Entry]) {
  <section class="noticed sheet">
    <h3>"What we're watching for"</h3>
    for watched in Fault.all { <HabitMarks log={log} fault={watched}/> }
  </section>
}
