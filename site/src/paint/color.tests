test "pure light lands where Oklab's published values say" {
  expect Color.reflecting(1.0, 1.0, 1.0) == Color { lightness: 1000, a: 0, b: 0 }
  expect Color.reflecting(1.0, 0.0, 0.0) == Color { lightness: 628, a: 225, b: 126 }
  expect Color.reflecting(0.0, 1.0, 0.0) == Color { lightness: 866, a: -234, b: 179 }
  expect Color.reflecting(0.0, 0.0, 1.0) == Color { lightness: 452, a: -32, b: -312 }
}

test "a color matches up to 2.5 points away, and no farther" {
  gray = Color { lightness: 500, a: 0, b: 0 }
  edge = Color { lightness: 515, a: -20, b: 0 }
  expect edge.points_from(gray) == 2.5
  expect edge.matches(gray)
  expect not Color { ..edge, b: 1 }.matches(gray)
}
