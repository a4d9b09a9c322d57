// A recipe is a whole number of scoops from each can, and always fits in the big bucket.
import json { Json }
import ./color { Color }
import ./pigment { Can }

// How many scoops the big bucket holds.
pub const big_capacity = 24

pub type Scoops = Int where 0 <= it <= big_capacity

pub table BucketSize | scoops: Scoops {
  big                | big_capacity
  small              | 16
}

pub BucketSize is Json

pub data Recipe {
  white: Scoops = 0,
  yellow: Scoops = 0,
  red: Scoops = 0,
  blue: Scoops = 0,
  black: Scoops = 0,
} where white + yellow + red + blue + black <= big_capacity

pub fn Recipe.total(self) -> Scoops { @white + @yellow + @red + @blue + @black }

pub fn Recipe.scoops_of(self, can: Can) -> Scoops {
  match can {
    :white => @white
    :yellow => @yellow
    :red => @red
    :blue => @blue
    :black => @black
  }
}

pub fn Recipe.cans(self) -> List<Can> { Can.all.filter(can => @scoops_of(can) > 0) }

// One way to scoop the recipe, a can at a time.
pub fn Recipe.scoops(self) -> List<Can> {
  Can.all.flat_map(can => List.filled(@scoops_of(can), can))
}

pub fn Recipe.color(self) -> Color { pigment.blend(can => F64(@scoops_of(can))) }

pub fn Recipe.has_room_for(self, more: Recipe) -> Bool { @total() + more.total() <= big_capacity }

pub fn Recipe.plus(self, more: Recipe) -> Recipe {
  require @has_room_for(more)
  claim every can: Can {
    result.scoops_of(can) == @scoops_of(can) + more.scoops_of(can)
  }

  Recipe {
    white: @white + more.white,
    yellow: @yellow + more.yellow,
    red: @red + more.red,
    blue: @blue + more.blue,
    black: @black + more.black,
  }
}

// About the same shares of each paint, in this many scoops. It lays out `total` batches, sorted by
// paint, cuts that row into `total` equal lengths, and takes the middle scoop of each.
pub fn Recipe.scaled_to(self, total: Scoops) -> Recipe {
  require @total() > 0
  claim result.total() == total

  row = @scoops().flat_map(can => List.filled(total, can))
  length = Int(@total())
  tally(List.filled_by(total, cut => row[cut * length + length / 2]))
}

// The recipe that these scoops add up to.
pub fn tally(scoops: [Can]) -> Recipe {
  require scoops.size <= big_capacity
  claim every can: Can { result.scoops_of(can) == scoops.count(scoop => scoop == can) }
  claim result.total() == scoops.size

  Recipe {
    white: scoops.count(scoop => scoop == :white),
    yellow: scoops.count(scoop => scoop == :yellow),
    red: scoops.count(scoop => scoop == :red),
    blue: scoops.count(scoop => scoop == :blue),
    black: scoops.count(scoop => scoop == :black),
  }
}

pub proof fn order_never_changes_the_color(start: Recipe, scoops: [Can], shuffled: [Can]) {
  require is_permutation(scoops, shuffled), start.total() + scoops.size <= big_capacity
  claim start.plus(tally(scoops)).color() == start.plus(tally(shuffled)).color()
}
