// A wall is a mural in progress. Half of each patch was painted yesterday, and the painter's coat
// goes on the other half.
import ../murals/harbor { harbor }
import ../murals/mural { Mural, PatchNumber, all_patches, patch_count }
import ../paint/recipe { Recipe }
import ./target { Target }

pub data Wall { coats: [Recipe?; patch_count] = [none; patch_count] }

pub fn Wall.mural(self) -> Mural { harbor }

pub fn Wall.target(self, patch: PatchNumber) -> Target { @mural().patches[patch].target }

pub fn Wall.bare_patches(self) -> List<PatchNumber> {
  all_patches.filter(patch => @coats[patch] is none)
}
