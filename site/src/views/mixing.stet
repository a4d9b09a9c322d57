// The screen where the painter works, with the wall on one side and the bench on the other.
import ../drill/progress { Progress }
import ../murals/mural { patch_count }
import ./bench { Bench }
import ./picture { Picture }

pub view Mixing(progress: Progress) {
  <div class="mixing">
    <Brief progress={progress}/>
    <div class="wall"><Picture wall={progress.wall_now()} taped={progress.patch}/></div>
    <div class="work"><Bench round={progress.round}/></div>
  </div>
}

view Brief(progress: Progress) {
  design = progress.wall.mural()
  painted = patch_count - progress.wall.bare_patches().size

  <hgroup class="brief">
    <h2>"Match the {design.patches[progress.patch].motif.name}"</h2>
    <p>"{design.title} · {painted} of {patch_count} patches painted"</p>
  </hgroup>
}
