// The proof that a rescue can always be dealt. That depends on the murals' colors, so the build
// looks for one on every wall. None of this runs in the page.
import ../murals/mural { all_patches }
import ../paint/recipe { BucketSize }
import ./fault { Fault }
import ./job { plainly_suits, suits }
import ./wall { Wall, wall_count }

// If this is refused after a mural or a pigment has changed, wall.tests says whether a wall has
// really lost a rescue. If none has, widen the search in plainly_suits.
pub proof fn every_wall_has_every_rescue(wall: Wall, drilled: Fault, size: BucketSize) {
  claim has_rescue(wall, drilled, size)

  prove surveyed.is_complete
}

pub spec fn has_rescue(wall: Wall, drilled: Fault, size: BucketSize) -> Bool {
  any patch in all_patches { suits(wall.target(patch), drilled, size) }
}

// A proof sees a constant's value but not how it was worked out, so its type says what it means.
type Survey { is_complete: Bool }
  claim if @is_complete {
    every number in 0..wall_count { has_every_rescue(Wall { number }) }
  }

const surveyed: Survey = survey_walls()

fn survey_walls() -> Survey {
  for number in 0..wall_count {
    invariant every done in 0..number { has_every_rescue(Wall { number: done }) }

    wall = Wall { number }
    is_complete =
      Fault.all.all(drilled => all_patches.any(at => plainly_suits(wall.target(at), drilled)))
    if not is_complete { return Survey { is_complete: false } }
  }

  Survey { is_complete: true }
}

spec fn has_every_rescue(wall: Wall) -> Bool {
  every drilled: Fault {
    every size: BucketSize { has_rescue(wall, drilled, size) }
  }
}
