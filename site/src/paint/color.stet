// Colors as the eye sees them, and when two of them count as the same.
import colors

// Two colors match if they're no farther apart than this. Side by side, that's a seam that you have
// to look for.
const tolerance = 25

// The page shows distances in points, of which there are 100 from black to white.
pub const units_per_point = 10.0

pub const tolerance_in_points = F64(tolerance) / units_per_point

// A color with less strength than this, which is one point, is a gray.
const faintest_color = 10

pub type Lightness = Int where 0 <= it <= 1000
pub type Tint = Int where -500 <= it <= 500

// A place in Oklab, where equal distances look about equally different. `a` runs from green to red,
// and `b` from blue to yellow. They're whole thousandths, so that comparing colors is exact.
pub data Color { lightness: Lightness, a: Tint, b: Tint }

// The gray of the bench, against which the painter sees the bucket.
pub const bench_gray = Color { lightness: 720, a: 0, b: 0 }

// The color of a surface that reflects these shares of red, green and blue light. The numbers are
// those of Björn Ottosson's definition of Oklab.
pub fn Color.reflecting(red: F64, green: F64, blue: F64) -> Color {
  long = (0.4122214708 * red + 0.5363325363 * green + 0.0514459929 * blue).cbrt()
  medium = (0.2119034982 * red + 0.6806995451 * green + 0.1073969566 * blue).cbrt()
  short = (0.0883024619 * red + 0.2817188376 * green + 0.6299787005 * blue).cbrt()

  lightness = 0.2104542553 * long + 0.7936177850 * medium - 0.0040720468 * short
  a = 1.9779984951 * long - 2.4285922050 * medium + 0.4505937099 * short
  b = 0.0259040371 * long + 0.7827717662 * medium - 0.8086757660 * short

  Color.nearest(lightness * 1000.0, a * 1000.0, b * 1000.0)
}

pub fn Color.nearest(lightness: F64, a: F64, b: F64) -> Color {
  Color {
    lightness: lightness.round().to_int_clamped(0, 1000),
    a: a.round().to_int_clamped(-500, 500),
    b: b.round().to_int_clamped(-500, 500),
  }
}

pub fn Color.squared_distance(self, other: Color) -> Int {
  (lighter, redder, yellower) = (@lightness - other.lightness, @a - other.a, @b - other.b)
  lighter * lighter + redder * redder + yellower * yellower
}

pub fn Color.points_from(self, other: Color) -> F64 {
  F64(@squared_distance(other)).sqrt() / units_per_point
}

pub fn Color.matches(self, other: Color) -> Bool {
  spec gaps = ((@lightness - other.lightness).abs(), (@a - other.a).abs(), (@b - other.b).abs())
  claim result == (gaps.0 * gaps.0 + gaps.1 * gaps.1 + gaps.2 * gaps.2 <= 25 * 25)

  // Nobody is failed for the very color that was asked for, or passed for one that's plainly off.
  claim if self == other { result }
  claim if result { gaps.0 <= 25 and gaps.1 <= 25 and gaps.2 <= 25 }

  @squared_distance(other) <= tolerance * tolerance
}

// How far the color is from a gray of the same lightness.
pub fn Color.strength(self) -> F64 { F64(@a).hypot(F64(@b)) }

// A gray's angle on the color wheel means nothing.
pub fn Color.is_gray(self) -> Bool { @a * @a + @b * @b < faintest_color * faintest_color }

// The color's angle on the color wheel, in degrees. Red is near 20, and blue is near 260.
pub fn Color.hue(self) -> F64 { F64(@b).atan2(F64(@a)).to_degrees().floor_mod(360.0) }

// The color as a style sheet takes it.
pub fn Color.rgb(self) -> colors.Color {
  colors.oklab(F64(@lightness) / 1000.0, F64(@a) / 1000.0, F64(@b) / 1000.0)
}
