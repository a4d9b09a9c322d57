// The three faults that the page looks for in a bucket that missed.
import ../paint/color { Color, bench_gray }
import ../paint/pigment { Can }
import ../paint/recipe { Recipe }
import ./target { Target }

// A miss of more points than this is too large to blame on a trick of the eye.
const strongest_illusion = 12.0

// The cosine of 45 degrees. About one miss in seven would lie this near any direction by chance.
const least_alignment = 0.707

pub type Fault = blue | black | surround

// The can that a fault is about, if it's about one.
pub table overdone_paint(fault: Fault) -> Can? {
  :blue     => some(:blue)
  :black    => some(:black)
  :surround => none
}

pub fn Fault.shows_in(self, mix: Recipe, target: Target) -> Bool {
  // A recipe that passes is never held against the painter, whatever is in it.
  claim if target.accepts(mix) { not result }

  // Nor is a paint blamed unless the mix has a larger share of it than the page's recipe has.
  spec ours = target.recipe
  claim if result and self == :blue { mix.blue * ours.total() > ours.blue * mix.total() }
  claim if result and self == :black { mix.black * ours.total() > ours.black * mix.total() }

  // A miss is blamed on blue or black if that paint is the worst excess, and never if another is
  // worse. A tie may go either way.
  spec is_miss = not target.accepts(mix)
  spec paint = if self == :blue { Can.blue } else { Can.black }
  claim if self != :surround and is_miss and is_the_worst_excess(mix, target, paint) { result }
  claim if self != :surround and result { is_a_worst_excess(mix, target, paint) }

  // The surround is blamed for every miss of up to 12 points that's within 45 degrees of the way
  // that it pushes the eye, and for none that's larger, or 46 degrees off.
  spec is_small = mix.color().squared_distance(target.color()) <= 120 * 120
  claim if self == :surround and is_miss and is_small and goes_with_push(mix.color(), target, 50) {
    result
  }

  claim if self == :surround and result { is_small and goes_with_push(mix.color(), target, 49) }

  if target.accepts(mix) { return false }
  can = overdone_paint(self) else return follows_illusion(mix.color(), target)
  most_overdone(mix, target) == some(can)
}

pub fn faults_in(mix: Recipe, target: Target) -> List<Fault> {
  claim every fault: Fault { result.has(fault) == fault.shows_in(mix, target) }

  Fault.all.filter(fault => fault.shows_in(mix, target))
}

// Of the paints that the mix has too large a share of, the one that it would have helped most to
// hold back. It's none if holding back wouldn't have helped with any.
fn most_overdone(mix: Recipe, target: Target) -> Can? {
  claim if result is some(can) { is_a_worst_excess(mix, target, can) }
  claim every can: Can {
    if is_the_worst_excess(mix, target, can) { result == some(can) }
  }

  wanted = target.color()
  var culprit: Can? = none, closest = mix.color().squared_distance(wanted)
  spec missed_by = closest
  for at, can in Can.all {
    invariant if culprit is some(blamed) { has_larger_share(mix, target.recipe, blamed) }
    invariant closest
      == if culprit is some(blamed) { miss_with_less(mix, target, blamed) } else { missed_by }
    invariant culprit is none or closest < missed_by
    invariant every tried in Can.all[..at] {
      if is_excess(mix, target, tried) {
        mix.scoops_of(tried) < mix.total() and closest <= miss_with_less(mix, target, tried)
      }
    }

    if not has_larger_share(mix, target.recipe, can) { continue }
    if mix.scoops_of(can) == mix.total() { return can }
    spec before = (culprit, closest)
    for step, kept in [0.0, 0.25, 0.5, 0.75] {
      invariant (culprit, closest) == before
        or (culprit == some(can) and miss_with_less(mix, target, can) <= closest < before.1)
      invariant every less in [0.0, 0.25, 0.5, 0.75][..step] {
        closest <= miss_with(mix, target, can, less)
      }

      distance = held_back(mix, can, kept).squared_distance(wanted)
      if distance < closest { (culprit, closest) = (some(can), distance) }
    }
  }

  culprit
}

fn has_larger_share(mix: Recipe, ours: Recipe, can: Can) -> Bool {
  mix.scoops_of(can) * ours.total() > ours.scoops_of(can) * mix.total()
}

// The color that the mix would have had with only a fraction of one of its paints.
fn held_back(mix: Recipe, held: Can, kept: F64) -> Color {
  pigment.blend(can => F64(mix.scoops_of(can)) * if can == held { kept } else { 1.0 })
}

// A color looks pushed away from what's round it: lighter beside dark, and yellower beside blue. So
// someone who matches how the patch looks misses in the direction from its surround to the bench.
fn follows_illusion(mix: Color, target: Target) -> Bool {
  spec is_small = mix.squared_distance(target.color()) <= 120 * 120
  claim if result { is_small and goes_with_push(mix, target, 49) }
  claim if is_small and goes_with_push(mix, target, 50) { result }

  (wanted, around) = (target.color(), target.surround)
  along = (mix.lightness - wanted.lightness) * (bench_gray.lightness - around.lightness)
    + (mix.a - wanted.a) * (bench_gray.a - around.a)
    + (mix.b - wanted.b) * (bench_gray.b - around.b)
  lengths = F64(mix.squared_distance(wanted) * bench_gray.squared_distance(around)).sqrt()
  proof compare_by_squares(
    along,
    mix.squared_distance(wanted) * bench_gray.squared_distance(around),
  )

  F64(along) > least_alignment * lengths and mix.points_from(wanted) <= strongest_illusion
}

// The rest of this file is for the claims. It says the rules again, with its own numbers, so that a
// slip in the code above can't change both.

spec fn is_excess(mix: Recipe, target: Target, can: Can) -> Bool {
  mix.scoops_of(can) * target.recipe.total() > target.recipe.scoops_of(can) * mix.total()
}

// The squared miss that would be left with only a fraction of one paint.
spec fn miss_with(mix: Recipe, target: Target, can: Can, kept: F64) -> Int {
  held_back(mix, can, kept).squared_distance(target.color())
}

spec fn miss_with_less(mix: Recipe, target: Target, can: Can) -> Int {
  min(
    min(miss_with(mix, target, can, 0.0), miss_with(mix, target, can, 0.25)),
    min(miss_with(mix, target, can, 0.5), miss_with(mix, target, can, 0.75)),
  )
}

// There's too much of this paint, and either it's all that's in the bucket, or less of it would
// have helped, by at least as much as less of any other excess.
spec fn is_a_worst_excess(mix: Recipe, target: Target, can: Can) -> Bool {
  if not is_excess(mix, target, can) { return false }
  if mix.scoops_of(can) == mix.total() { return true }
  left = miss_with_less(mix, target, can)
  left < mix.color().squared_distance(target.color()) and every other: Can {
    if is_excess(mix, target, other) { left <= miss_with_less(mix, target, other) }
  }
}

spec fn is_the_worst_excess(mix: Recipe, target: Target, can: Can) -> Bool {
  every other: Can { is_a_worst_excess(mix, target, other) == (other == can) }
}

// Whether the miss goes the way from the surround to the bench. `percent` is the least that the
// angle's squared cosine may be, so 50 is 45 degrees, and 49 is 45.6.
spec fn goes_with_push(mix: Color, target: Target, percent: Int) -> Bool {
  (wanted, around) = (target.color(), target.surround)
  miss = (mix.lightness - wanted.lightness, mix.a - wanted.a, mix.b - wanted.b)
  push = (bench_gray.lightness - around.lightness, bench_gray.a - around.a, bench_gray.b - around.b)
  along = miss.0 * push.0 + miss.1 * push.1 + miss.2 * push.2
  is_narrow(along, mix.squared_distance(wanted) * bench_gray.squared_distance(around), percent)
}

spec fn is_narrow(along: Int, squared_lengths: Int, percent: Int) -> Bool {
  opaque

  along > 0 and 100 * along * along >= percent * squared_lengths
}

// Rounding can't move the code's test of the angle outside those two angles.
proof fn compare_by_squares(along: Int, squared_lengths: Int) {
  require along.abs() <= 3_000_000, 0 <= squared_lengths <= 9_000_000_000_000

  spec is_aligned = F64(along) > least_alignment * F64(squared_lengths).sqrt()
  claim if is_aligned { is_narrow(along, squared_lengths, 49) }
  claim if is_narrow(along, squared_lengths, 50) { is_aligned }
}
