import ../paint/color { Color }
import ../paint/recipe { Recipe }
import ./mural { Mural, patch, stroke }

const dusk = Color { lightness: 400, a: 5, b: -135 }
const berry = Color { lightness: 520, a: 155, b: -15 }
const coral = Color { lightness: 690, a: 140, b: 95 }
const amber = Color { lightness: 820, a: 45, b: 130 }
const cream = Color { lightness: 950, a: 0, b: 65 }
const teal = Color { lightness: 540, a: -90, b: -30 }
const foam = Color { lightness: 780, a: -80, b: -15 }
const navy = Color { lightness: 290, a: -15, b: -75 }
const plum = Color { lightness: 310, a: 85, b: -35 }

pub const harbor = Mural {
  title: "The Harbor",
  background: [
    stroke(dusk, :fill, "M0 0H960V480H0Z"),
    stroke(berry, :fill, "M210 300a420 420 0 0 1 840 0Z"),
    stroke(coral, :fill, "M265 300a365 365 0 0 1 730 0Z"),
    stroke(amber, :fill, "M440 300a200 200 0 1 1 380 0Z"),
    stroke(cream, :fill, "M510 300a140 140 0 1 1 240 0Z"),
    stroke(cream, :dots(9), "M474 300a170 170 0 1 1 312 0"),
    stroke(amber, :dots(9), "M238 300a392 392 0 0 1 784 0"),
    stroke(cream, :line(5), "M36 30h0M256 84h0M292 40h0M26 120h0M196 200h0M140 20h0M126 184h0"),
    stroke(teal, :fill, "M0 285H960V480H0Z"),
    stroke(cream, :line(6), "M550 302h160M580 322h100M610 342h40"),
    stroke(foam, :line(5), "M790 306q12-12 24 0t24 0t24 0M262 310q12-12 24 0t24 0"),
    stroke(navy, :fill, "M470 480C530 470 540 384 620 370S710 326 780 328S900 340 960 316V480Z"),
    stroke(teal, :line(5), "M574 446q12-12 24 0t24 0t24 0M874 450q12-12 24 0t24 0"),
    stroke(cream, :fill, "M43 250 51 180H71L79 260Z"),
    stroke(coral, :fill, "M49 198H73L75 214H47ZM46 166 61 152 76 166Z"),
    stroke(amber, :fill, "M52 166H70V180H52Z"),
    stroke(plum, :fill, "M0 236C90 220 200 236 236 320S270 440 330 480H0Z"),
    stroke(berry, :dots(8), "M20 456C90 436 180 436 262 462"),
  ],
  patches: [
    patch(:sun, (630.0, 198.0, 156.0), cream, Recipe { yellow: 5, red: 1 }),
    patch(:whale, (776.0, 392.0, 144.0), navy, Recipe { white: 5, blue: 2 }),
    patch(:tree, (116.0, 342.0, 156.0), plum, Recipe { white: 2, yellow: 4, blue: 1 }),
    patch(:boat, (412.0, 376.0, 150.0), teal, Recipe { white: 5, yellow: 3, red: 1 }),
    patch(:cloud, (150.0, 94.0, 144.0), dusk, Recipe { white: 7, red: 2, blue: 1 }),
    patch(:gull, (392.0, 134.0, 104.0), coral, Recipe { white: 7, blue: 3, black: 1 }),
  ],
}
