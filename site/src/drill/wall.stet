// A wall is a mural in progress. Half of each patch was painted yesterday, and the painter's coat
// goes on the other half.
import json { Json }
import random
import ../murals/garden { garden }
import ../murals/harbor { harbor }
import ../murals/mural { Mural, PatchNumber, all_patches, patch_count }
import ../murals/rooftops { rooftops }
import ../paint/recipe { Recipe, tally }
import ./target { Target, largest_batch }

const designs = [harbor, garden, rooftops]

// The murals come round in turn, in new shades each time, and the whole run repeats after this
// many.
pub const wall_count = 30

pub type WallNumber = Int where 0 <= it < wall_count

pub data Wall { number: WallNumber = 0, coats: [Recipe?; patch_count] = [none; patch_count] }

pub Wall is Json

pub fn Wall.next(self) -> Wall { Wall { number: (@number + 1) % wall_count } }

pub fn Wall.mural(self) -> read Mural { designs[@number % designs.size] }

pub fn Wall.target(self, patch: PatchNumber) -> Target {
  drawn = @mural().patches[patch].target
  if @number < designs.size { drawn } else { varied(drawn, @number * patch_count + patch) }
}

pub fn Wall.bare_patches(self) -> List<PatchNumber> {
  all_patches.filter(patch => @coats[patch] is none)
}

pub fn Wall.is_finished(self) -> Bool { @bare_patches().is_empty() }

pub fn Wall.is_matched(self, patch: PatchNumber) -> Bool {
  claim result == (@coats[patch] is some(coat) and coat.color().matches(@target(patch).color()))

  @coats[patch] is some(coat) and @target(patch).accepts(coat)
}

pub fn Wall.matched_count(self) -> Int { all_patches.count(patch => @is_matched(patch)) }

// The same cans in other amounts, so that remembering a recipe is little help. Each can keeps one
// scoop, and the rest are drawn at random in the original's proportions.
fn varied(original: Target, seed: Int) -> Target {
  var rng = random.new(seed)
  var scoops = original.recipe.cans()
  pool = original.recipe.scoops()
  total = min(pool.size + rng.between(-2, 3), largest_batch)
  for _ in scoops.size..total { scoops.push(pool[rng.below(pool.size)]) }

  Target { ..original, recipe: tally(scoops) }
}
