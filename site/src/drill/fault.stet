// The three faults that the page looks for in a bucket that missed.
import ../paint/color { Color }
import ../paint/pigment { Can }
import ../paint/recipe { Recipe }
import ./target { Target }

// The gray of the bench, against which the painter sees the bucket.
pub const bench = Color { lightness: 720, a: 0, b: 0 }

// A miss of more points than this is too large to blame on a trick of the eye.
const strongest_illusion = 12.0

// The cosine of 45 degrees. About one miss in seven would lie this near any direction by chance.
const least_alignment = 0.707

pub type Fault = blue | black | surround

pub fn Fault.shows_in(self, mix: Recipe, target: Target) -> Bool {
  // A recipe that passes is never held against the painter, whatever is in it.
  claim if target.accepts(mix) { not result }

  // Nor is a paint blamed unless the mix has a larger share of it than the page's recipe has.
  spec ours = target.recipe
  claim if result and self == :blue { mix.blue * ours.total() > ours.blue * mix.total() }
  claim if result and self == :black { mix.black * ours.total() > ours.black * mix.total() }

  if target.accepts(mix) { return false }
  match self {
    :blue => most_overdone(mix, target) == some(:blue)
    :black => most_overdone(mix, target) == some(:black)
    :surround => follows_illusion(mix.color(), target)
  }
}

pub fn faults_in(mix: Recipe, target: Target) -> List<Fault> {
  Fault.all.filter(fault => fault.shows_in(mix, target))
}

// Of the paints that the mix has too large a share of, the one that it would have helped most to
// hold back. It's none if holding back wouldn't have helped with any.
fn most_overdone(mix: Recipe, target: Target) -> Can? {
  claim if result is some(can) { has_larger_share(mix, target.recipe, can) }

  wanted = target.color()
  var culprit: Can? = none, closest = mix.color().squared_distance(wanted)
  for can in Can.all {
    invariant if culprit is some(blamed) { has_larger_share(mix, target.recipe, blamed) }

    if not has_larger_share(mix, target.recipe, can) { continue }
    if mix.scoops_of(can) == mix.total() { return can }
    for kept in [0.0, 0.25, 0.5, 0.75] {
      distance = held_back(mix, can, kept).squared_distance(wanted)
      if distance < closest { (culprit, closest) = (some(can), distance) }
    }
  }

  culprit
}

fn has_larger_share(mix: Recipe, ours: Recipe, can: Can) -> Bool {
  mix.scoops_of(can) * ours.total() > ours.scoops_of(can) * mix.total()
}

// The color that the mix would have had with only a fraction of one of its paints.
fn held_back(mix: Recipe, held: Can, kept: F64) -> Color {
  pigment.blend(can => F64(mix.scoops_of(can)) * if can == held { kept } else { 1.0 })
}

// A color looks pushed away from what's round it: lighter beside dark, and yellower beside blue. So
// someone who matches how the patch looks misses in the direction from its surround to the bench.
fn follows_illusion(mix: Color, target: Target) -> Bool {
  (wanted, around) = (target.color(), target.surround)
  along = (mix.lightness - wanted.lightness) * (bench.lightness - around.lightness)
    + (mix.a - wanted.a) * (bench.a - around.a)
    + (mix.b - wanted.b) * (bench.b - around.b)
  lengths = F64(mix.squared_distance(wanted) * bench.squared_distance(around)).sqrt()

  F64(along) > least_alignment * lengths and mix.points_from(wanted) <= strongest_illusion
}
