// The five cans, and the color that comes of stirring their paints together.
//
// This is Kubelka and Munk's model of an opaque coat, cut down to three bands of light. Each paint
// absorbs some light and scatters some, and a mixture does each in proportion to its parts.
import ./color { Color }

// `r`, `g` and `b` are the shares of red, green and blue light that the unmixed paint reflects.
pub table Can | label: Str | r: F64 | g: F64 | b: F64 | scattering: F64 {
  white       | "White"    | 0.93   | 0.93   | 0.91   | 1.0
  yellow      | "Yellow"   | 0.92   | 0.66   | 0.02   | 0.28
  red         | "Red"      | 0.66   | 0.025  | 0.055  | 0.22
  blue        | "Blue"     | 0.018  | 0.11   | 0.5    | 0.16
  black       | "Black"    | 0.014  | 0.014  | 0.016  | 0.1
}

pub fn Can.color(self) -> Color {
  blend(can => if can == self { 1.0 } else { 0.0 })
}

// The color of a mixture that has `amount(can)` of each paint.
pub fn blend(amount: fn(Can) -> F64) -> Color {
  Color.reflecting(
    reflectance(amount, can => can.r),
    reflectance(amount, can => can.g),
    reflectance(amount, can => can.b),
  )
}

// The share of one band of light that a mixture reflects.
fn reflectance(amount: fn(Can) -> F64, band: fn(Can) -> F64) -> F64 {
  var absorbed = 0.0, scattered = 0.0
  for can in Can.all {
    alone = band(can)
    scattering = amount(can) * can.scattering
    scattered += scattering
    absorbed += scattering * (1.0 - alone) * (1.0 - alone) / (2.0 * alone)
  }

  // With no paint there's no light, which is far darker than any paint and so matches none.
  if scattered == 0.0 { return 0.0 }
  ratio = absorbed / scattered
  1.0 + ratio - (ratio * ratio + 2.0 * ratio).sqrt()
}
