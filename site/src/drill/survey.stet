// The proof that a rescue can always be dealt. That depends on the murals' colors, so the build
// looks for one on every wall. None of this runs in the page.
import ../murals/mural { all_patches }
import ./fault { Fault }
import ./job { plainly_suits, suits_both_sizes }
import ./wall { Wall, wall_count }

// If this is refused after a mural or a pigment has changed, wall.tests says whether a wall has
// really lost a rescue. If none has, widen the search in plainly_suits.
pub proof fn every_wall_has_every_rescue(wall: Wall, drilled: Fault) {
  claim has_rescue(wall, drilled)

  prove surveyed.is_complete
}

pub spec fn has_rescue(wall: Wall, drilled: Fault) -> Bool {
  any patch in all_patches { suits_both_sizes(wall.target(patch), drilled) }
}

// A proof sees a constant's value but not how it was worked out, so its type says what it means.
type Survey { is_complete: Bool }
  claim if @is_complete {
    every number in 0..wall_count { has_every_rescue(Wall { number }) }
  }

const surveyed: Survey = survey_walls()

fn survey_walls() -> Survey {
  for number in 0..wall_count {
    invariant every done in 0..number { has_every_rescue(Wall { number: done }) }

    wall = Wall { number }
    if not Fault.all.all(drilled => plainly_has_rescue(wall, drilled)) {
      return Survey { is_complete: false }
    }
  }

  Survey { is_complete: true }
}

fn plainly_has_rescue(wall: Wall, drilled: Fault) -> Bool {
  claim if result { has_rescue(wall, drilled) }

  all_patches.any(at => plainly_suits(wall.target(at), drilled))
}

spec fn has_every_rescue(wall: Wall) -> Bool {
  every drilled: Fault { has_rescue(wall, drilled) }
}
