const green = Color { lightness: 600, a: -80, b: 60 }

fn miss_of(mix: Color) -> Miss { Miss { mix, target: green } }

fn parts(miss: Miss) -> List<F64> { Part.all.map(part => miss.points_of(part).round_to(1)) }

test "a miss in one part leaves the other two at zero" {
  expect parts(miss_of(Color { ..green, lightness: 550 })) == [-5.0, 0.0, 0.0]
  expect parts(miss_of(Color { ..green, a: -60, b: 80 })) == [0.0, -2.8, 0.0]
  expect parts(miss_of(Color { ..green, a: -120, b: 90 })) == [0.0, 0.0, 5.0]
}

test "complaints come worst first, and leave out what's about right" {
  expect miss_of(Color { lightness: 670, a: -50, b: 0 }).complaints()
    == ["too light", "too dull", "too blue"]
  expect miss_of(Color { lightness: 591, a: -66, b: 98 }).complaints()
    == ["too yellow", "too vivid"]
  expect miss_of(green).complaints().is_empty()
}

test "a hue that's far off is called by its own name" {
  expect miss_of(Color { ..green, a: 94, b: 34 }).complaint(:hue) == "too red"
}

test "hues are compared the short way round, across zero degrees" {
  (warm, cool) = (Color { lightness: 600, a: 150, b: 25 }, Color { lightness: 600, a: 150, b: -25 })
  expect parts(Miss { mix: cool, target: warm }) == [0.0, -5.0, 0.0]
  expect Miss { mix: cool, target: warm }.complaints() == ["too purple"]
  expect Miss { mix: warm, target: cool }.complaints() == ["too red"]
}

test "a gray has no hue to miss" {
  expect miss_of(Color { ..green, a: 0, b: 0 }).complaints() == ["too dull"]
}

test "the three parts account for the whole miss" (miss: Miss) {
  squares = Part.all.sum(part => miss.points_of(part).powi(2))
  expect squares.sqrt().is_near(miss.points(), 1e-6)
}

test "a mix that doesn't match is always told why" (miss: Miss) {
  expect miss.mix.matches(miss.target) or not miss.complaints().is_empty()
}

test "a narrow miss doesn't read as 2.5" {
  expect miss_of(Color { ..green, lightness: 625 }).points_text() == "2.5"
  expect miss_of(Color { ..green, lightness: 625, b: 61 }).points_text() == "2.6"
}

test "a shift in one part reads back as a miss in that part" {
  expect Part.all.map(part => parts(miss_of(part.shift(green, 2.0))))
    == [[2.0, 0.0, 0.0], [0.0, 2.0, 0.0], [0.0, 0.0, 2.0]]
}

test "a part is worth a remark from one point off" {
  expect miss_of(Color { ..green, lightness: 609 }).complaints().is_empty()
  expect miss_of(Color { ..green, lightness: 610 }).complaints() == ["too light"]
}
