import ../paint/color { Color }
import ../paint/recipe { Recipe }
import ./mural { Mural, patch, stroke }

const butter = Color { lightness: 910, a: -10, b: 130 }
const marigold = Color { lightness: 790, a: 55, b: 150 }
const mint = Color { lightness: 900, a: -55, b: -10 }
const rose = Color { lightness: 560, a: 190, b: 5 }
const blush = Color { lightness: 860, a: 70, b: 15 }
const grass = Color { lightness: 680, a: -125, b: 100 }
const pine = Color { lightness: 340, a: -60, b: 5 }
const clay = Color { lightness: 480, a: 115, b: 90 }
const iris = Color { lightness: 350, a: 50, b: -115 }

pub const garden = Mural {
  title: "The Garden",
  background: [
    stroke(mint, :fill, "M0 0H960V480H0Z"),
    stroke(marigold, :fill, "M255 110a225 225 0 1 0 450 0a225 225 0 1 0-450 0Z"),
    stroke(butter, :fill, "M295 110a185 185 0 1 0 370 0a185 185 0 1 0-370 0Z"),
    stroke(marigold, :dots(9), "M321 110a159 159 0 1 0 318 0a159 159 0 1 0-318 0"),
    stroke(iris, :line(26), "M822 200V340"),
    stroke(iris, :fill, "M686 102a136 136 0 1 0 272 0a136 136 0 1 0-272 0Z"),
    stroke(blush, :dots(7), "M822-20a122 122 0 1 0 0 244a122 122 0 1 0 0-244"),
    stroke(rose, :line(26), "M138 200V320"),
    stroke(rose, :fill, "M2 96a136 136 0 1 0 272 0a136 136 0 1 0-272 0Z"),
    stroke(blush, :dots(7), "M138-26a122 122 0 1 0 0 244a122 122 0 1 0 0-244"),
    stroke(grass, :fill, "M150 480V330C300 226 620 214 820 340V480Z"),
    stroke(pine, :fill, "M0 268C140 240 310 270 362 480H0Z"),
    stroke(clay, :fill, "M600 480C630 300 800 252 960 276V480Z"),
    stroke(pine, :line(5), "M366 312l-7-14m7 14v-18m0 18 7-14M606 322l-7-14m7 14v-18m0 18 7-14"),
    stroke(butter, :line(10), "M388 446h0M572 440h0M584 384h0M374 378h0M540 268h0M420 268h0"),
    stroke(grass, :line(5), "M276 444l-9-18m9 18v-24m0 24 9-18M30 450l-9-18m9 18v-24m0 24 9-18"),
    stroke(mint, :dots(6), "M728 374Q704 398 700 466M720 362Q676 386 670 466"),
  ],
  patches: [
    patch(:tulip, (150.0, 372.0, 156.0), pine, Recipe { white: 5, red: 2 }),
    patch(:leaf, (138.0, 98.0, 146.0), rose, Recipe { yellow: 8, blue: 1 }),
    patch(:butterfly, (480.0, 116.0, 164.0), butter, Recipe { white: 6, red: 1, blue: 3 }),
    patch(:pear, (822.0, 102.0, 150.0), iris, Recipe { white: 4, yellow: 7, black: 1 }),
    patch(:mushroom, (480.0, 372.0, 146.0), grass, Recipe { white: 4, yellow: 1, red: 5, blue: 1 }),
    patch(:watering_can, (814.0, 380.0, 156.0), clay, Recipe {
      white: 7,
      yellow: 1,
      red: 1,
      blue: 3,
    }),
  ],
}
