import ../paint/miss { Miss }

// The wall's color and the painter's, edge to edge.
pub view Seam(miss: Miss, ...svg) {
  <svg
    class="padded-wide"
    viewBox="0 0 3 2"
    role="img"
    aria-label="The wall's color beside yours"
    ...
  >
    <rect width="3" height="2" fill="{miss.target.rgb()}"/>
    <rect x="1.5" width="1.5" height="2" fill="{miss.mix.rgb()}"/>
  </svg>
}
