// The screen where the painter works, with the wall on one side and the bench on the other.
import ../drill/progress { Progress }
import ../murals/mural { patch_count }
import ./bench { Bench }
import ./picture { Picture }
import ./review { Review }
import ./verdict { Verdict }

pub view Mixing(progress: Progress) {
  <div class="mixing" class.over={progress.round.is_over()}>
    <Brief progress={progress}/>
    <div class="wall"><Picture wall={progress.wall_now()} taped={progress.patch}/></div>
    <div class="work">
      <Bench round={progress.round}/>
      if progress.round.is_over() { <Review round={progress.round}/> }
    </div>
    <section class="notes sheet" aria-label="Notes" aria-live="polite">
      if progress.round.calls().is_empty() { <Steps/> } else { <Verdict round={progress.round}/> }
    </section>
  </div>
}

view Brief(progress: Progress) {
  design = progress.wall.mural()
  painted = patch_count - progress.wall.bare_patches().size

  <hgroup class="brief">
    <h2>"Match the {design.patches[progress.patch].motif.name}"</h2>
    <p>"{design.title} · {painted} of {patch_count} patches painted"</p>
  </hgroup>
}

view Steps() {
  <ol class="steps">
    <li>
      <b>"Look at the taped patch"</b>"Half of it was painted yesterday, and that bucket is gone."
    </li>
    <li>
      <b>"Scoop from the cans"</b>
      "Start with the light ones. Paint goes in, but it never comes back out."
    </li>
    <li>
      <b>"Say when it matches"</b>
      "Your mix goes on the other half, and the seam shows how close you got."
    </li>
  </ol>
}
