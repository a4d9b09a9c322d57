// A job is a target, and the bucket that the painter is handed for it.
import json { Json }
import random
import ../paint/fix { is_fix, recipes_of }
import ../paint/pigment { Can }
import ../paint/recipe { Recipe, capacity }
import ./fault { Fault }
import ./target { Target }

// A rescue bucket is from a quarter to half full, and is off by enough points to see plainly.
const fewest_scoops = capacity / 4
const most_scoops = capacity / 2
const smallest_miss = 5.0
const largest_miss = 14.0

// A rescue leaves this much room for the painter's own slips.
const spare_scoops = 2

// `start` is what's in the bucket when it's handed over, and `answer` is what the page would add.
// A rescue has the fault that it drills, and a fresh mix has none.
pub type Job {
  pub readonly target: Target,
  pub readonly start: Recipe,
  pub readonly answer: Recipe,
  pub readonly fault: Fault?,
}
  // Every job can be done, by adding whole scoops that fit in the bucket.
  claim is_fix(@answer, @start, @target.color())

  // A rescue bucket needs rescuing, and has the very fault that it's said to have.
  claim if @fault is some(drilled) {
    not @target.accepts(@start) and drilled.shows_in(@start, @target)
  } else {
    @start.total() == 0
  }

pub Job is Json

pub fn Job.fresh(target: Target) -> Job {
  claim result.target == target and result.fault is none

  Job { target, start: Recipe {}, answer: target.recipe, fault: none }
}

// A half-finished bucket with this fault, which the seed picks from all that there are. It's none
// if the target has no such bucket, as a clear yellow has none with black in it.
pub fn Job.rescue(target: Target, drilled: Fault, seed: Int) -> Job? {
  claim if result is some(job) { job.target == target and job.fault == some(drilled) }

  var rng = random.new(seed)
  start = try rng.choice(spoiled_buckets(target, drilled))
  Job { target, start, answer: try fix.shortest(start, target.color()), fault: drilled }
}

fn spoiled_buckets(target: Target, drilled: Fault) -> List<Recipe> {
  claim every start in result { drilled.shows_in(start, target) }

  wanted = target.color()
  matching = recipes_of(capacity - spare_scoops).filter(mix => mix.color().matches(wanted))

  var spoiled = List<Recipe>()
  for size in fewest_scoops..=most_scoops {
    spoiled += recipes_of(size).filter(start => {
      smallest_miss <= start.color().points_from(wanted) <= largest_miss
        and matching.any(whole => is_part_of(start, whole))
        and drilled.shows_in(start, target)
    })
  }

  spoiled
}

fn is_part_of(part: Recipe, whole: Recipe) -> Bool {
  Can.all.all(can => part.scoops_of(can) <= whole.scoops_of(can))
}
