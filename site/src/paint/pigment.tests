import ./fix { recipes_of }

// Browsers may differ in a cube root's last bit, which is about one part in 10^16. These nudges
// move each root by over a hundred times that.
test "no bucket's color is near enough to a rounding for browsers to disagree on it" {
  set_time_limit(120s)
  for bucket in recipes_of(each(1..=24)) {
    red = reflectance(can => F64(bucket.scoops_of(can)), can => can.r)
    green = reflectance(can => F64(bucket.scoops_of(can)), can => can.g)
    blue = reflectance(can => F64(bucket.scoops_of(can)), can => can.b)
    color = bucket.color()
    for nudge in [1.0 - 1e-11, 1.0 + 1e-11] {
      expect Color.reflecting(red * nudge, green, blue) == color
      expect Color.reflecting(red, green * nudge, blue) == color
      expect Color.reflecting(red, green, blue * nudge) == color
    }
  }
}
