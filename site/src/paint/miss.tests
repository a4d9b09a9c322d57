import crc
import ../drill/wall { Wall }
import ../murals/mural { all_patches }
import ./fix { recipes_of }

const green = Color { lightness: 600, a: -80, b: 60 }

fn miss_of(mix: Color) -> Miss { Miss { mix, target: green } }

fn parts(miss: Miss) -> List<F64> { Part.all.map(part => miss.points_of(part).round_to(1)) }

test "a miss in one part leaves the other two at zero" {
  expect parts(miss_of(Color { ..green, lightness: 550 })) == [-5.0, 0.0, 0.0]
  expect parts(miss_of(Color { ..green, a: -60, b: 80 })) == [0.0, -2.8, 0.0]
  expect parts(miss_of(Color { ..green, a: -120, b: 90 })) == [0.0, 0.0, 5.0]
}

test "complaints come worst first, and leave out what's about right" {
  expect miss_of(Color { lightness: 670, a: -50, b: 0 }).complaints()
    == ["too light", "too dull", "too blue"]
  expect miss_of(Color { lightness: 591, a: -66, b: 98 }).complaints()
    == ["too yellow", "too vivid"]
  expect miss_of(green).complaints().is_empty()
}

test "a hue that's far off is called by its own name" {
  expect miss_of(Color { ..green, a: 94, b: 34 }).complaint(:hue) == "too red"
}

test "hues are compared the short way round, across zero degrees" {
  (warm, cool) = (Color { lightness: 600, a: 150, b: 25 }, Color { lightness: 600, a: 150, b: -25 })
  expect parts(Miss { mix: cool, target: warm }) == [0.0, -5.0, 0.0]
  expect Miss { mix: cool, target: warm }.complaints() == ["too purple"]
  expect Miss { mix: warm, target: cool }.complaints() == ["too red"]
}

test "a gray has no hue to miss" {
  expect miss_of(Color { ..green, a: 0, b: 0 }).complaints() == ["too dull"]
}

// A gray's tints are this faint, and generated colors seldom are.
const faint = 9

test "any gray's miss is all lightness and dullness, and it's told why" (drawn: Miss) {
  for a in -faint..=faint {
    for b in -faint..=faint {
      if a * a + b * b >= 100 { continue }
      miss = Miss { ..drawn, mix: Color { ..drawn.mix, a, b } }
      (lighter, stronger) = (miss.points_of(:lightness), miss.points_of(:strength))
      expect miss.points_of(:hue) == 0.0 and stronger <= 0.0
      expect lighter == F64(miss.mix.lightness - miss.target.lightness) / 10.0
      expect lighter.hypot(stronger).is_near(miss.points(), 1e-6)
      expect miss.mix.matches(miss.target) or not miss.complaints().is_empty()

      // The ends of the hue's gauge don't go by the gray's trace of color either.
      expect miss.neighbors() == Miss { mix: miss.target, target: miss.target }.neighbors()
    }
  }
}

test "a mix has a hue from one point of strength" {
  expect miss_of(Color { ..green, a: 6, b: -7 }).complaints() == ["too dull"]
  expect miss_of(Color { ..green, a: 6, b: -8 }).complaints() == ["too dull", "too purple"]
}

// This sum is from the last page that gave a gray a hue.
test "every mix of up to eight scoops that isn't a gray is described as it always was" {
  var lines = List<Text>()
  for size in 1..=8 {
    for mix in recipes_of(size).map(recipe => recipe.color()) {
      if mix.a * mix.a + mix.b * mix.b < 100 { continue }
      for patch in all_patches {
        miss = Miss { mix, target: Wall {}.target(patch).color() }
        points = Part.all.map(part => miss.points_of(part).to_fixed(1))
        (low, high) = miss.neighbors()
        lines.push((miss.complaints() + points).join(" ") + " {low.name} {high.name}")
      }
    }
  }

  expect crc.crc32(0, lines.join("\n")) == 550841087
}

test "the three parts account for the whole miss" (miss: Miss) {
  squares = Part.all.sum(part => miss.points_of(part).powi(2))
  expect squares.sqrt().is_near(miss.points(), 1e-6)
}

test "a mix that doesn't match is always told why" (miss: Miss) {
  expect miss.mix.matches(miss.target) or not miss.complaints().is_empty()
}

test "a narrow miss doesn't read as 2.5" {
  expect miss_of(Color { ..green, lightness: 625 }).points_text() == "2.5"
  expect miss_of(Color { ..green, lightness: 625, b: 61 }).points_text() == "2.6"
}

test "a shift in one part reads back as a miss in that part" {
  expect Part.all.map(part => parts(miss_of(part.shift(green, 2.0))))
    == [[2.0, 0.0, 0.0], [0.0, 2.0, 0.0], [0.0, 0.0, 2.0]]
}

test "a part is worth a remark from one point off" {
  expect miss_of(Color { ..green, lightness: 609 }).complaints().is_empty()
  expect miss_of(Color { ..green, lightness: 610 }).complaints() == ["too light"]
}
