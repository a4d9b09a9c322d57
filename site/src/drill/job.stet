// A job is a target, and the bucket that the painter is handed for it.
import json { Json }
import random
import ../paint/fix { is_fix, recipes_of }
import ../paint/pigment { Can }
import ../paint/recipe { BucketSize, Recipe, big_capacity }
import ./fault { Fault, overdone_paint }
import ./target { Target }

// A rescue bucket of either size has from a quarter to half of what the big one holds, and is off
// by enough points to see plainly.
const fewest_scoops = big_capacity / 4
const most_scoops = big_capacity / 2
const smallest_miss = 5.0
const largest_miss = 14.0

// A rescue leaves this much room for the painter's own slips.
const spare_scoops = 2

// The most paint that a rescue and its fix can come to, which is in the big bucket.
const full_batch = big_capacity - spare_scoops

// `start` is what's in the bucket when it's handed over, and `answer` is what the page would add.
// A rescue has the fault that it drills, and a fresh mix has none.
pub type Job {
  pub readonly target: Target,
  pub readonly start: Recipe,
  pub readonly answer: Recipe,
  pub readonly fault: Fault?,
  pub readonly size: BucketSize = :big,
}
  // Every job can be done, by adding whole scoops that fit in the bucket.
  claim is_fix(@answer, @start, @target.color(), @size)

  // A rescue bucket needs rescuing, and has the very fault that it's said to have.
  claim if @fault is some(drilled) {
    not @target.accepts(@start) and drilled.shows_in(@start, @target)
  } else {
    @start.total() == 0
  }

// A big bucket's size isn't written, so it's saved as it was before there were sizes.
pub Job is Json { omits_defaults = true }

pub fn Job.fresh(target: Target, size: BucketSize) -> Job {
  claim result.target == target and result.fault is none and result.size == size

  Job { target, start: Recipe {}, answer: target.recipe, fault: none, size }
}

// A half-finished bucket with this fault, which the seed picks from all that there are. It's none
// if the target has no such bucket, as a clear yellow has none with black in it.
pub fn Job.rescue(target: Target, drilled: Fault, size: BucketSize, seed: Int) -> Job? {
  claim if result is some(job) {
    job.target == target and job.fault == some(drilled) and job.size == size
  }

  claim (result is not none) == suits(target, drilled, size)

  // The bucket has 6 to 12 scoops, is plainly off, and leaves two scoops to spare.
  claim if result is some(job) {
    6 <= job.start.total() <= 12
      and 5.0 <= target.miss(job.start).points() <= 14.0
      and job.has_room_in(size)
  }

  // The answer never adds the paint that spoiled the bucket, and is the shortest that doesn't.
  // That's no claim of the type's, since older saves have answers that do add it.
  claim if result is some(job) {
    is_answer(job.answer, job.start, target, drilled, size) and every other: Recipe {
      if is_answer(other, job.start, target, drilled, size) { job.answer.total() <= other.total() }
    }
  }

  // Few buckets have no answer, and finding one is slow, so only those that are drawn are tried.
  var rng = random.new(seed)
  var untried = spoiled_buckets(target, drilled)
  loop {
    invariant every start in untried { is_spoiled(start, target, drilled) }
    invariant every start: Recipe {
      if is_spoiled(start, target, drilled) and has_answer(start, target, drilled, size) {
        untried.has(start)
      }
    }

    start = try rng.choice(untried)
    if answer_for(start, target, drilled, size) is some(answer) {
      return Job { target, start, answer, fault: drilled, size }
    }

    untried.retain(other => other != start)
  }
}

// The same paint in a bucket of that size. It's none if that wouldn't leave two scoops to spare, or
// if it's an older save's rescue, whose answer adds the paint that spoiled it.
pub fn Job.poured_into(self, size: BucketSize) -> Job? {
  claim (result is not none) == (@has_room_in(size) and @has_clean_answer())
  claim if result is some(job) { job.has_paint_of(self) and job.size == size }

  if @fault is some(drilled)
      and overdone_paint(drilled) is some(can)
      and @answer.scoops_of(can) > 0 {
    return none
  }

  if @start.total() + @answer.total() + spare_scoops > size.scoops { return none }
  Job { ..self, size }
}

pub spec fn Job.has_paint_of(self, other: Job) -> Bool {
  (@target, @start, @answer, @fault) == (other.target, other.start, other.answer, other.fault)
}

// Whether a bucket of that size would hold the fix and two scoops more.
pub spec fn Job.has_room_in(self, size: BucketSize) -> Bool {
  @start.total() + @answer.total() <= if size == :small { 14 } else { 22 }
}

pub spec fn Job.has_clean_answer(self) -> Bool {
  (@fault != some(:blue) or @answer.blue == 0) and (@fault != some(:black) or @answer.black == 0)
}

// Whether any bucket of this size would make a rescue from this fault.
pub spec fn suits(target: Target, drilled: Fault, size: BucketSize) -> Bool {
  any start: Recipe {
    is_spoiled(start, target, drilled) and has_answer(start, target, drilled, size)
  }
}

pub spec fn suits_both_sizes(target: Target, drilled: Fault) -> Bool {
  suits(target, drilled, :big) and suits(target, drilled, :small)
}

spec fn has_answer(start: Recipe, target: Target, drilled: Fault, size: BucketSize) -> Bool {
  any more: Recipe { is_answer(more, start, target, drilled, size) }
}

spec fn is_spoiled(start: Recipe, target: Target, drilled: Fault) -> Bool {
  6 <= start.total() <= 12
    and 5.0 <= start.color().points_from(target.color()) <= 14.0
    and drilled.shows_in(start, target)
    and is_part_of_a_match(start, target)
}

spec fn is_part_of_a_match(start: Recipe, target: Target) -> Bool {
  any whole: Recipe {
    whole.total() == 22 and is_part_of(start, whole) and target.accepts(whole)
  }
}

// Whether adding `more` makes a match with two scoops to spare, and adds none of the paint that
// spoiled the bucket.
spec fn is_answer(
  more: Recipe,
  start: Recipe,
  target: Target,
  drilled: Fault,
  size: BucketSize,
) -> Bool {
  is_fix(more, start, target.color(), size)
    and start.total() + more.total() <= (if size == :small { 14 } else { 22 })
    and (drilled != :blue or more.blue == 0)
    and (drilled != :black or more.black == 0)
}

fn answer_for(start: Recipe, target: Target, drilled: Fault, size: BucketSize) -> Recipe? {
  claim if result is some(more) { is_answer(more, start, target, drilled, size) }
  claim every other: Recipe {
    if is_answer(other, start, target, drilled, size) {
      result is some(more) and more.total() <= other.total()
    }
  }

  more = try fix.shortest(start, target.color(), size, without: overdone_paint(drilled))
  if start.total() + more.total() + spare_scoops <= size.scoops { more } else { none }
}

// A search that's quick enough for the build to make on every wall. It tries only the smallest
// parts of the target's own recipe, scaled up, so it can miss a rescue that Job.rescue would find.
// A rescue that fits the small bucket fits the big one too.
pub fn plainly_suits(target: Target, drilled: Fault) -> Bool {
  claim if result { suits_both_sizes(target, drilled) }

  whole = target.recipe.scaled_to(full_batch)
  target.accepts(whole) and recipes_of(fewest_scoops).any(start => {
    is_part_of(start, whole)
      and smallest_miss <= start.color().points_from(target.color()) <= largest_miss
      and drilled.shows_in(start, target)
      and answer_for(start, target, drilled, :small) is not none
  })
}

// The buckets that a rescue is drawn from. Each is part of a full batch that matches, which is a
// quick way to leave out the hopeless ones. It's the big bucket's batch for both sizes, so they
// draw from the same list, and answer_for then says whether a fix fits the size in hand. Another
// batch would change which rescues are dealt.
fn spoiled_buckets(target: Target, drilled: Fault) -> List<Recipe> {
  claim every start: Recipe { result.has(start) == is_spoiled(start, target, drilled) }

  wanted = target.color()
  matching = recipes_of(full_batch).filter(mix => mix.color().matches(wanted))
  prove every start: Recipe {
    matching.any(whole => is_part_of(start, whole)) == is_part_of_a_match(start, target)
  }

  var spoiled = List<Recipe>()
  for total in fewest_scoops..=most_scoops {
    invariant every start: Recipe {
      spoiled.has(start) == (start.total() < total and is_spoiled(start, target, drilled))
    }

    spoiled += recipes_of(total).filter(start => {
      smallest_miss <= start.color().points_from(wanted) <= largest_miss
        and matching.any(whole => is_part_of(start, whole))
        and drilled.shows_in(start, target)
    })
  }

  spoiled
}

fn is_part_of(part: Recipe, whole: Recipe) -> Bool {
  Can.all.all(can => part.scoops_of(can) <= whole.scoops_of(can))
}
