// The colors here were worked out by a separate program, from the same formulas.
test "mixtures have the colors that the model gives" {
  expect Recipe { red: 1 }.color() == Color { lightness: 570, a: 190, b: 69 }
  expect Recipe { yellow: 3, blue: 1 }.color() == Color { lightness: 627, a: -117, b: 113 }
  everything = Recipe { white: 4, yellow: 2, red: 1, blue: 3, black: 1 }
  expect everything.color() == Color { lightness: 548, a: -35, b: 29 }
}

test "paints mix as a painter expects" {
  green = Recipe { yellow: 1, blue: 1 }.color()
  orange = Recipe { yellow: 6, red: 1 }.color()
  mud = Recipe { yellow: 1, red: 2, blue: 2 }.color()
  expect 130.0 < green.hue() < 160.0 and green.strength() > 100.0
  expect 40.0 < orange.hue() < 70.0 and orange.strength() > 100.0
  expect mud.strength() < 20.0
}

test "an empty bucket doesn't match even the darkest paint" {
  expect not Recipe {}.color().matches(Recipe { black: 1 }.color())
}

test "a double batch has the same color" (scoops: List<Can>) {
  batch = tally(scoops[..min(scoops.size, big_capacity / 2)])
  expect batch.plus(batch).color() == batch.color()
}

test "a recipe is scaled to the nearest whole scoops" {
  expect Recipe { yellow: 5, red: 1 }.scaled_to(12) == Recipe { yellow: 10, red: 2 }
  expect Recipe { white: 2, yellow: 4, blue: 1 }.scaled_to(22)
    == Recipe { white: 6, yellow: 13, blue: 3 }

  // Each paint's share is 5.5 scoops, which would come to 20 or 24 if each were rounded alone.
  expect Recipe { white: 1, yellow: 1, red: 1, blue: 1 }.scaled_to(22)
    == Recipe { white: 5, yellow: 6, red: 5, blue: 6 }
}
