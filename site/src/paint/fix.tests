const leaf_green = Recipe { yellow: 3, blue: 1 }

test "a bucket that matches needs nothing" {
  expect shortest(leaf_green, leaf_green.color(), :big) == Recipe {}
}

test "the shortest fix needn't lead to the target's own recipe" {
  // Four scoops of yellow would be exact, but one of white gets within 2.33 points.
  expect shortest(Recipe { yellow: 2, blue: 2 }, leaf_green.color(), :big) == Recipe { white: 1 }
}

test "the last scoop of room can save a bucket" {
  target = Recipe { white: 23, red: 1 }.color()
  expect shortest(Recipe { white: 23 }, target, :big) == Recipe { red: 1 }
  expect shortest(Recipe { white: 24 }, target, :big) is none
}

test "one scoop of black ruins a clear yellow" {
  expect shortest(Recipe { black: 1 }, Recipe { yellow: 1 }.color(), :big) is none
}

test "a fix that does without a can may be longer, or there may be none" {
  bucket = Recipe { yellow: 2, blue: 2 }
  expect shortest(bucket, leaf_green.color(), :big, without: :white) == Recipe { yellow: 3 }
  expect shortest(Recipe { yellow: 3 }, leaf_green.color(), :big, without: :blue) is none
}

test "a fix has to fit in the bucket's own size" {
  target = Recipe { white: 15, black: 1 }.color()
  expect shortest(Recipe { white: 15 }, target, :small) == Recipe { black: 1 }
  expect shortest(Recipe { white: 16 }, target, :small) is none
  expect shortest(Recipe { white: 16 }, target, :big) == Recipe { black: 1 }
}
