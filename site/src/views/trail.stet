// A chart of how far off the bucket was after each scoop, so that a painter can see which scoop
// did the damage, or that they passed a match and kept going.
import ../drill/round { Round }
import ../paint/color { tolerance_in_points }

const width = 330.0
const floor = 72.0

// A miss of this many points is at the top of the chart.
const ceiling = 40.0

pub view Trail(round: Round) {
  trail = round.trail()
  step = (width - 50.0) / F64(trail.size)
  dots =
    List.filled_by(trail.size, at => (50.0 + step * (F64(at) + 0.5), height_of(trail[at].points())))
  band = height_of(tolerance_in_points)

  <figure>
    <figcaption>"How far off you were, scoop by scoop"</figcaption>
    <svg
      class="trail"
      viewBox="0 0 {width} 80"
      role="img"
      aria-label="Points off: {trail.map(miss => miss.points_text()).join(", ")}"
    >
      <rect y={band} width={width} height={80.0 - band} rx="4"/>
      <text x="7" y={floor}>"match"</text>
      <polyline points={dots.map(((x, y)) => "{x},{y}").join(" ")}/>
      for at, can in round.added key at {
        <circle cx={dots[at].0} cy={dots[at].1} r="5" fill="{can.color().rgb()}"/>
      }
    </svg>
  </figure>
}

// A square root gives most of the room to the small misses, which are the ones worth studying.
fn height_of(points: F64) -> F64 {
  (floor - 66.0 * min(points / ceiling, 1.0).sqrt()).round_to(1)
}
