// The screen where the painter works, with the wall on one side and the bench on the other.
import icons { Icon }
import ../drill/progress { Progress }
import ../murals/mural { patch_count }
import ./bench { Bench }
import ./picture { Gaze, Picture }
import ./review { Review }
import ./verdict { Verdict }

pub view Mixing(progress: Progress) {
  var is_close = false
  var has_card = false

  // The first call has to be by the painter's own eye, or the page would learn nothing from it.
  live has_called = not progress.round.calls().is_empty()

  task put_card_away {
    restart on @has_called

    @has_card = false
  }

  <div class="mixing" class.over={progress.round.is_over()}>
    <header>
      <Brief progress={progress}/>
      <button class="ghost small" on.click={@is_close = not @is_close}>
        <Icon name={if @is_close { icons.zoom_out } else { icons.zoom_in }}/>
        <span>
          if @is_close { "Step back" } else { "Step closer" }
        </span>
      </button>
      <button
        class="ghost small"
        title="After your first call, see the patch against the bench's gray"
        aria-pressed={@has_card}
        disabled={not @has_called}
        on.click={@has_card = not @has_card}
      >
        <Icon name={icons.square_dot}/>
        <span>"Gray card"</span>
      </button>
    </header>
    gaze = Gaze { patch: progress.patch, is_close: @is_close, has_card: @has_card }
    <div class="wall"><Picture wall={progress.wall_now()} gaze={gaze}/></div>
    <div class="work">
      <Bench round={progress.round}/>
      if progress.round.is_over() { <Review round={progress.round}/> }
    </div>
    <section class="notes sheet" aria-label="Notes" aria-live="polite">
      if @has_called { <Verdict round={progress.round}/> } else { <Steps/> }
    </section>
  </div>
}

view Brief(progress: Progress) {
  design = progress.wall.mural()
  painted = patch_count - progress.wall.bare_patches().size

  <hgroup class="brief">
    <h2>"Match the {design.patches[progress.patch].motif.noun()}"</h2>
    <p>"{design.title} · {painted} of {patch_count} patches painted"</p>
  </hgroup>
}

view Steps() {
  <ol class="steps">
    <li>
      <b>"Look at the taped patch"</b>"Half of it was painted yesterday, and that bucket is gone."
    </li>
    <li>
      <b>"Scoop from the cans"</b>
      "Start with the light ones. Paint goes in, but it never comes back out."
    </li>
    <li>
      <b>"Say when it matches"</b>
      "Your mix goes on the other half, and the seam shows how close you got."
    </li>
  </ol>
}
