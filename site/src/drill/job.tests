import ../paint/color { Color }

const coral = Color { lightness: 680, a: 140, b: 90 }
const slate = Target { recipe: Recipe { white: 6, blue: 2, black: 1 }, surround: coral }

test "a fresh job starts empty, and its answer is the target's recipe" {
  job = Job.fresh(slate, each(BucketSize.all))
  expect job.start == Recipe {} and job.answer == slate.recipe
}

test "a rescue is half finished, plainly off, and can be saved with room to spare" {
  (size, most) = each((BucketSize.big, 22), (BucketSize.small, 14))
  job = Job.rescue(slate, each(Fault.all), size, each(1..4)) else panic("there's no rescue")
  expect 6 <= job.start.total() <= 12
  expect slate.miss(job.start).points() >= 5.0
  expect slate.accepts(job.start.plus(job.answer))
  expect job.start.total() + job.answer.total() <= most and job.size == size
}

test "different seeds give different buckets" {
  expect Job.rescue(slate, :blue, :big, 1) != Job.rescue(slate, :blue, :big, 2)
}

test "there's no rescue where the fault couldn't be mended" {
  lemon = Target { recipe: Recipe { white: 1, yellow: 3 }, surround: coral }
  expect Job.rescue(lemon, :black, :big, 1) is none
}

const door = Target {
  recipe: Recipe { white: 5, yellow: 1, blue: 4 },
  surround: Color { lightness: 540, a: 160, b: 90 },
}

test "a bucket that only more blue could fix is never a rescue from blue" {
  set_time_limit(120s)
  green = Recipe { white: 1, yellow: 3, blue: 3 }
  expect spoiled_buckets(door, :blue).has(green) and answer_for(green, door, :blue, :big) is none
  expect fix.shortest(green, door.color(), :big) == Recipe { white: 8, blue: 5 }

  // It used to be dealt for seed 2.
  for seed in 0..30 {
    job = Job.rescue(door, :blue, :big, seed) else panic("there's no rescue")
    expect job.start != green and job.answer.blue == 0
  }
}
