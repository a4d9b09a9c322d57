import ../paint/recipe { BucketSize }
import ./fault { Fault }
import ./job { Job }

test "every wall has a rescue for every fault, in both sizes of bucket" {
  set_time_limit(120s)
  (wall, size) = (Wall { number: each(0..wall_count) }, each(BucketSize.all))
  for drilled in Fault.all {
    expect all_patches.any(patch => Job.rescue(wall.target(patch), drilled, size, 0) is not none)
  }
}

test "every patch of every wall has the cans and the surround that it was drawn with" {
  wall = Wall { number: each(0..wall_count) }
  for patch in all_patches {
    expect wall.target(patch).recipe.cans() == wall.mural().patches[patch].target.recipe.cans()
    expect wall.target(patch).surround == wall.mural().patches[patch].target.surround
  }
}

test "when a mural comes round again, most of its old recipes no longer pass" {
  var still_passing = 0
  for number in 3..wall_count {
    (wall, before) = (Wall { number }, Wall { number: number - 3 })
    still_passing += all_patches.count(at => wall.target(at).accepts(before.target(at).recipe))
  }

  expect still_passing < (wall_count - 3) * patch_count / 2
}

test "the last wall leads back to the first" {
  expect Wall { number: wall_count - 1 }.next() == Wall {}
}

test "no two patches share a motif, since the logbook knows them by that" {
  motifs = designs.flat_map(design => design.patches.map(patch => patch.motif))
  expect Set.of(motifs).size == motifs.size
}
