// Splits the gap between a mix and its target into the three things that a painter can change.
import ./color { Color, units_per_point }

// A part of a miss that's under this many points isn't worth a remark.
const noticeable = 1.0

// Hues that are fewer than this many degrees apart go by the same name.
const same_hue = 15.0

pub table Part | label: Str {
  lightness    | "Lightness"
  hue          | "Hue"
  strength     | "Strength"
}

// The color that's about this many points from `from`, in this part alone.
pub fn Part.shift(self, from: Color, points: F64) -> Color {
  units = points * units_per_point
  var lightness = F64(from.lightness), angle = from.hue().to_radians(), strength = from.strength()
  match self {
    :lightness => lightness += units
    :hue => angle += units.atan2(strength)
    :strength => strength = max(strength + units, 0.0)
  }

  Color.nearest(lightness, strength * angle.cos(), strength * angle.sin())
}

// The hues that a miss is described by, with their angles on the color wheel.
pub table Hue | angle: F64 | more: Str {
  red         | 20.0       | "redder"
  orange      | 52.0       | "more orange"
  yellow      | 100.0      | "yellower"
  green       | 142.0      | "greener"
  blue        | 260.0      | "bluer"
  purple      | 315.0      | "more purple"
}

pub data Miss { mix: Color, target: Color }

pub fn Miss.points(self) -> F64 { @mix.points_from(@target) }

// This rounds up, so that a narrow miss never reads as if it were within the tolerance.
pub fn Miss.points_text(self) -> Text {
  (F64(@mix.squared_distance(@target)).sqrt().ceil() / units_per_point).to_fixed(1)
}

// How far off one part is, in points. It's positive if the mix is lighter, is stronger, or has gone
// on round the wheel in the order of Hue. The parts' squares add up to the square of the whole.
// A gray has no hue to miss, so all of its miss that isn't lightness is dullness.
pub fn Miss.points_of(self, part: Part) -> F64 {
  (mixed, wanted) = (@mix.strength(), @target.strength())
  units = match part {
    :lightness => F64(@mix.lightness - @target.lightness)
    :hue if @mix.is_gray() => 0.0
    :hue => 2.0 * (mixed * wanted).sqrt() * (@turn() / 2.0).to_radians().sin()
    :strength if @mix.is_gray() => -F64(@mix.a - @target.a).hypot(F64(@mix.b - @target.b))
    :strength => mixed - wanted
  }

  units / units_per_point
}

// The short way round the wheel from the target's hue to the mix's, in degrees.
fn Miss.turn(self) -> F64 {
  (@mix.hue() - @target.hue() + 180.0).floor_mod(360.0) - 180.0
}

// The hues to name for a miss in each direction round the wheel, with the negative one first.
pub fn Miss.neighbors(self) -> (Hue, Hue) { (@neighbor(-1.0), @neighbor(1.0)) }

// Of the hues that lie in this direction, the one nearest the mix. The target's own hue is left
// out, since "too green" says nothing about a green.
fn Miss.neighbor(self, direction: F64) -> Hue {
  traveled = if @mix.is_gray() { 0.0 } else { max(@turn() * direction, 0.0) }
  nearest = Hue.all.min_by(hue => {
    away = ((hue.angle - @target.hue()) * direction).floor_mod(360.0)
    if away < same_hue { 360.0 } else { (away - traveled).abs() }
  })

  nearest else panic("there are no hues")
}

// What's wrong with one part, such as "too dark", or none if it's about right.
pub fn Miss.complaint(self, part: Part) -> Text? {
  // A mix with under a point of color is never said to be off in hue.
  spec is_gray = @mix.a * @mix.a + @mix.b * @mix.b < 10 * 10
  claim if is_gray and part == :hue { result is none }

  points = @points_of(part)
  if points.abs() < noticeable { return none }
  match part {
    :lightness => if points > 0.0 { "too light" } else { "too dark" }
    :hue => "too {@neighbor(points.sign()).name}"
    :strength => if points > 0.0 { "too vivid" } else { "too dull" }
  }
}

// All that's wrong, with the worst first.
pub fn Miss.complaints(self) -> List<Text> {
  Part.all.sorted_by(part => -@points_of(part).abs()).filter_map(part => @complaint(part))
}
