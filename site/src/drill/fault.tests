const night = Color { lightness: 250, a: 0, b: 0 }
const snow = Color { lightness: 970, a: 0, b: 0 }

const green = Target { recipe: Recipe { white: 2, yellow: 4, blue: 1 }, surround: bench_gray }
const stone = Recipe { white: 4, black: 1 }

test "the paint that spoiled the mix gets the blame" {
  expect faults_in(Recipe { white: 2, yellow: 4, blue: 4 }, green) == [:blue]
  expect faults_in(Recipe { white: 2, yellow: 4, blue: 1, black: 1 }, green) == [:black]
  expect faults_in(Recipe { blue: 3 }, green) == [:blue]
}

test "a little extra blue isn't blamed for what red did" {
  mix = Recipe { white: 2, yellow: 4, red: 3, blue: 2 }
  expect most_overdone(mix, green) == some(:red)
  expect faults_in(mix, green).is_empty()
}

test "too little blue is a miss, but isn't this fault" {
  mix = Recipe { white: 6, yellow: 12, blue: 1 }
  expect not green.accepts(mix) and faults_in(mix, green).is_empty()
}

test "a dark surround explains a light mix, and a light one a dark mix" {
  (lighter, darker) = (Recipe { white: 7, black: 1 }, Recipe { white: 5, black: 2 })
  expect faults_in(lighter, Target { recipe: stone, surround: night }) == [:surround]
  expect faults_in(lighter, Target { recipe: stone, surround: snow }).is_empty()
  expect faults_in(darker, Target { recipe: stone, surround: snow }) == [:black, :surround]
  expect faults_in(darker, Target { recipe: stone, surround: night }) == [:black]
}

test "a blue surround explains a yellow mix, and a green one a red mix" {
  on_blue = Target { recipe: stone, surround: Color { ..bench_gray, b: -120 } }
  on_green = Target { recipe: stone, surround: Color { ..bench_gray, a: -120 } }
  yellower = Recipe { white: 8, yellow: 1, black: 2 }
  redder = Recipe { white: 6, red: 1, black: 1 }
  expect faults_in(yellower, on_blue) == [:surround] and faults_in(redder, on_blue).is_empty()
  expect faults_in(redder, on_green) == [:surround] and faults_in(yellower, on_green).is_empty()
}

test "the surround isn't blamed for a wild miss, or when it's the bench's own gray" {
  expect faults_in(Recipe { white: 1 }, Target { recipe: stone, surround: night }).is_empty()
  expect faults_in(Recipe { white: 7, black: 1 }, Target { recipe: stone, surround: bench_gray })
    .is_empty()
}

test "the surround is blamed up to 12 points and 45 degrees, and no farther" {
  (wanted, on_night) = (stone.color(), Target { recipe: stone, surround: night })
  (lighter, redder, is_blamed) =
    each((120, 0, true), (120, 1, false), (50, 50, true), (50, 51, false))
  mix = Color { ..wanted, lightness: wanted.lightness + lighter, a: wanted.a + redder }
  expect follows_illusion(mix, on_night) == is_blamed
}

// The claims about blame call held_back too, so they'd share a mistake in it.
test "holding a paint back gives the color of a bucket with fewer scoops of it" {
  mix = Recipe { white: 3, yellow: 2, red: 1, blue: 4, black: 4 }
  quarters = each(0..4)
  expect held_back(mix, :blue, F64(quarters) / 4.0) == Recipe { ..mix, blue: quarters }.color()
  expect held_back(mix, :black, F64(quarters) / 4.0) == Recipe { ..mix, black: quarters }.color()
}
