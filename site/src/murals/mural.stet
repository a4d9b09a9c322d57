// What a mural is made of. Its picture is 960 wide and 480 high.
import ../drill/target { Target }
import ../paint/color { Color }
import ../paint/recipe { Recipe }
import ./motif { Motif }

pub const width = 960.0
pub const height = 480.0
pub const patch_count = 6

pub type PatchNumber = Int where 0 <= it < patch_count

pub const all_patches: [PatchNumber; patch_count] = [0, 1, 2, 3, 4, 5]

pub type Brush = fill | line(width: Int) | dots(width: Int)

// One color of the background, along an SVG path.
pub data Stroke { color: Color, brush: Brush, path: Text }

// A shape that's still to be finished. It lies wholly on its target's surround.
pub data Patch { motif: Motif, x: F64, y: F64, size: F64, target: Target }

// The patches go from easy to hard.
pub data Mural { title: Text, background: List<Stroke>, patches: [Patch; patch_count] }

pub fn stroke(color: Color, brush: Brush, path: Str) -> Stroke { Stroke { color, brush, path } }

pub fn patch(motif: Motif, place: (F64, F64, F64), surround: Color, recipe: Recipe) -> Patch {
  (x, y, size) = place
  Patch { motif, x, y, size, target: Target { recipe, surround } }
}
