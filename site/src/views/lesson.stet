// A small demonstration of each fault, mixed by the same model as the bucket.
import ../drill/fault { Fault }
import ../paint/recipe { Recipe }

const creeping_blue = [
  Recipe { white: 2, yellow: 4 },
  Recipe { white: 2, yellow: 4, blue: 1 },
  Recipe { white: 2, yellow: 4, blue: 2 },
  Recipe { white: 2, yellow: 4, blue: 3 },
]

const ways_to_darken = [
  Recipe { white: 5, red: 3, black: 1 },
  Recipe { white: 5, red: 3 },
  Recipe { white: 5, red: 15 },
]

const surrounds = [Recipe { red: 1, blue: 9 }, Recipe { white: 4, yellow: 2 }]
const stone = Recipe { white: 8, yellow: 1, red: 1, blue: 1 }

pub view Lesson(fault: Fault) {
  <figure>
    <svg viewBox="0 0 120 40" aria-hidden="true">
      match fault {
        :blue => <Stripes mixes={creeping_blue}/>
        :black => <Stripes mixes={ways_to_darken}/>
        :surround => {
          <Stripes mixes={surrounds}/>
          for x in [30, 90] {
            <circle cx={x} cy="20" r="7" fill="{stone.color().rgb()}"/>
          }
        }
      }
    </svg>
    <figcaption>{caption(fault)}</figcaption>
  </figure>
}

// Each stripe runs on under the next, so that no hairline shows between them.
view Stripes(mixes: [Recipe]) {
  for at, mix in mixes key at {
    <rect x={at * 120 / mixes.size} width="120" height="40" fill="{mix.color().rgb()}"/>
  }
}

fn caption(fault: Fault) -> Str {
  match fault {
    :blue => """
      Blue is far stronger than it looks. These are six pale scoops with none, one, two and three
      of it. Add it last, a scoop at a time.
      """
    :black => """
      Black drains a color as it darkens it. The pink in the middle got one scoop of black on the
      left, and more red on the right.
      """
    :surround => """
      These two dots are the same paint. A color looks lighter beside dark, and yellower beside
      blue, so mix a little toward what's around it.
      """
  }
}
