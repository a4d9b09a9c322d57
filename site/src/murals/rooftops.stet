import ../paint/color { Color }
import ../paint/recipe { Recipe }
import ./mural { Mural, patch, stroke }

const midnight = Color { lightness: 250, a: 10, b: -85 }
const violet = Color { lightness: 420, a: 85, b: -135 }
const orchid = Color { lightness: 640, a: 155, b: -50 }
const peach = Color { lightness: 860, a: 55, b: 55 }
const lamplight = Color { lightness: 910, a: -5, b: 135 }
const brick = Color { lightness: 540, a: 160, b: 90 }
const jade = Color { lightness: 520, a: -95, b: 5 }
const ink = Color { lightness: 220, a: -10, b: -35 }

pub const rooftops = Mural {
  title: "The Rooftops",
  background: [
    stroke(midnight, :fill, "M0 0H960V480H0Z"),
    stroke(violet, :fill, "M250 480C230 250 290 90 370 0H960V480Z"),
    stroke(orchid, :fill, "M540 480C520 250 560 100 640 0H960V480Z"),
    stroke(peach, :fill, "M630 480C610 260 650 110 750 0H960V480Z"),
    stroke(peach, :dots(9), "M585 480C565 255 605 105 695 0"),
    stroke(
      lamplight,
      :line(5),
      "M26 40h0M250 36h0M262 120h0M24 176h0M232 214h0M560 36h0M326 196h0",
    ),
    stroke(ink, :fill, "M0 480V290H330V350H600V300H680V480Z"),
    stroke(brick, :fill, "M0 480V256H30V222H62V256H262V480Z"),
    stroke(peach, :line(8), "M0 258H264"),
    stroke(ink, :fill, "M310 480V270L460 208 610 270V480Z"),
    stroke(lamplight, :fill, "M356 468V330Q356 268 460 268T564 330V468Z"),
    stroke(lamplight, :fill, "M278 312h16v24h-16ZM278 400h16v24h-16ZM628 322h16v24h-16Z"),
    stroke(jade, :fill, "M664 480V286H730V262H894V286H960V480Z"),
    stroke(lamplight, :fill, "M682 316h22v40h-22ZM920 400h22v40h-22Z"),
    stroke(ink, :fill, "M682 400h22v40h-22ZM920 316h22v40h-22Z"),
  ],
  patches: [
    patch(:moon, (134.0, 116.0, 150.0), midnight, Recipe { white: 6, yellow: 1 }),
    patch(:balloon, (818.0, 126.0, 170.0), peach, Recipe { white: 2, yellow: 2, red: 3 }),
    patch(:door, (130.0, 380.0, 166.0), brick, Recipe { white: 5, yellow: 1, blue: 4 }),
    patch(:star, (456.0, 104.0, 140.0), violet, Recipe { white: 6, yellow: 5, red: 1 }),
    patch(:cat, (460.0, 374.0, 144.0), lamplight, Recipe { white: 4, yellow: 2, red: 2, black: 1 }),
    patch(:clock, (812.0, 374.0, 150.0), jade, Recipe { white: 9, red: 1, blue: 1, black: 1 }),
  ],
}
