// Paint never comes back out of a bucket, so the only way to mend one is to add more.
import ./color { Color }
import ./pigment { Can }
import ./recipe { BucketSize, Recipe, Scoops }

// Whether adding `more` to the bucket makes a match without overflowing it.
pub fn is_fix(more: Recipe, bucket: Recipe, target: Color, size: BucketSize) -> Bool {
  bucket.total() + more.total() <= size.scoops and bucket.plus(more).color().matches(target)
}

// The claims about hints and rescues all call is_fix, as their code does, so this pins it down.
pub proof fn a_fix_is_a_match_that_fits(
  more: Recipe,
  bucket: Recipe,
  target: Color,
  size: BucketSize,
) {
  spec room = if size == :small { 16 } else { 24 }
  claim is_fix(more, bucket, target, size)
    == (bucket.total() + more.total() <= room and bucket.plus(more).color().matches(target))
}

// The fewest scoops that make the bucket match, or none if it's past saving. They take nothing from
// the can that's named `without`.
pub fn shortest(bucket: Recipe, target: Color, size: BucketSize, without: Can? = none) -> Recipe? {
  claim if result is some(more) {
    is_fix(more, bucket, target, size) and leaves_out(more, without)
  }

  // Nobody is told to dump a bucket that could be saved, or to use more paint than it takes.
  claim every other: Recipe {
    if is_fix(other, bucket, target, size) and leaves_out(other, without) {
      result is some(more) and more.total() <= other.total()
    }
  }

  for scoops in 0..=size.scoops - bucket.total() {
    // No smaller fix was passed over, so the first that's found is the shortest.
    invariant every other: Recipe {
      other.total() >= scoops
        or not (is_fix(other, bucket, target, size) and leaves_out(other, without))
    }

    fixes = recipes_of(scoops)
      .filter(more => leaves_out(more, without) and is_fix(more, bucket, target, size))
    closest = fixes.min_by(more => bucket.plus(more).color().squared_distance(target))
    if closest is some(more) { return more }
  }

  none
}

fn leaves_out(more: Recipe, without: Can?) -> Bool {
  claim result == every can: Can { without != some(can) or more.scoops_of(can) == 0 }

  more.scoops_of(without else return true) == 0
}

// Every recipe that has just this many scoops.
pub fn recipes_of(total: Scoops) -> List<Recipe> {
  claim every other: Recipe { result.has(other) == (other.total() == total) }

  var found = List<Recipe>()
  for white in 0..=total {
    for yellow in 0..=total - white {
      for red in 0..=total - white - yellow {
        rest = total - white - yellow - red
        for blue in 0..=rest {
          invariant has_all_before(found, total, white, yellow, red, blue)

          found.push(Recipe { white, yellow, red, blue, black: rest - blue })
        }
      }
    }
  }

  found
}

// Whether `found` has just the recipes with this total that sort before these four counts.
spec fn has_all_before(
  found: [Recipe],
  total: Int,
  white: Int,
  yellow: Int,
  red: Int,
  blue: Int,
) -> Bool {
  every other: Recipe {
    found.has(other)
      == (other.total() == total
        and (other.white, other.yellow, other.red, other.blue) < (white, yellow, red, blue))
  }
}
