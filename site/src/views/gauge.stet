// A scale for one part of a miss, with the wall's color in the middle and a pin for the mix.
import ../paint/miss { Miss, Part }
import ./words { capitalized }

// The scale runs this many points each way, and a larger miss is pinned at its end.
const reach = 10.0

// Each of the `earlier` calls leaves a small mark, which shows whether the painter is closing in.
pub view Gauge(part: Part, miss: Miss, earlier: [Miss]) {
  (low, high) = ends(part, miss)
  (left, right) = (part.shift(miss.target, -reach).rgb(), part.shift(miss.target, reach).rgb())

  <div class="gauge" data-part={part.name}>
    <p class="reading">
      <b>{part.label}</b>
      <span>{reading(part, miss)}</span>
    </p>
    <div class="scale own-colors">
      <div
        class="track swatch"
        style.border-image-source="linear-gradient(90deg, {left}, {miss.target.rgb()}, {right})"
      ></div>
      for at, before in earlier key at {
        <i class="earlier" style.left="{percent_along(part, before)}%"></i>
      }
      <i class="pin" style.left="{percent_along(part, miss)}%"></i>
    </div>
    <p class="ends" aria-hidden="true"><span>{low}</span><span>{high}</span></p>
  </div>
}

fn reading(part: Part, miss: Miss) -> Text {
  if part == :hue and miss.mix.is_gray() { return "Gray, no hue" }
  remark = capitalized(miss.complaint(part) else "close")
  "{remark} · {miss.points_of(part).abs().to_fixed(1)}"
}

fn percent_along(part: Part, miss: Miss) -> Int {
  (50.0 + 50.0 * miss.points_of(part) / reach).round().to_int_clamped(0, 100)
}

fn ends(part: Part, miss: Miss) -> (Text, Text) {
  match part {
    :lightness => ("darker", "lighter")
    :hue => (miss.neighbors().0.more, miss.neighbors().1.more)
    :strength => ("duller", "more vivid")
  }
}
