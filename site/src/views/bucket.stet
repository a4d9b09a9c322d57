// Draws the bucket, and a gauge of the scoops that are in it.
import ../drill/round { Round }

// The children stand beside it.
pub view Bucket(round: Round, children: view()) {
  live mix = round.mix()
  live scoops = round.job.start.scoops() + round.added
  live capacity_in_hand = round.job.size.scoops

  <div class="stand">
    <svg class="bucket" viewBox="0 0 300 216" role="img" aria-label="Your bucket">
      <clipPath id="mouth"><ellipse cx="150" cy="72" rx="112" ry="62"/></clipPath>
      <ellipse class="shadow" cx="150" cy="182" rx="112" ry="32"/>
      <path class="pail" d="M31 74 52 168C66 220 234 220 248 168L269 74Z"/>
      <path class="handle" d="M30 82C10 200 290 200 270 82"/>
      <ellipse class="rim" cx="150" cy="72" rx="116" ry="66"/>
      if @mix.total() == 0 {
        <text x="150" y="77">"Empty"</text>
      } else {
        <g clip-path="url(#mouth)">
          <g class="surface" style.translate="0 {round.room()}px">
            <ellipse class="paint" cx="150" cy="72" rx="112" ry="62" fill="{@mix.color().rgb()}"/>
            if round.added.last() is some(can) {
              <path
                class="swirl"
                key={@mix.total()}
                stroke="{can.color().rgb()}"
                pathLength="1"
                d="M150 68c22-8 30 14 2 18c-44 4-50-32-4-36c66-4 78 46 6 52c-88 6-100-62-8-68"
              />
            }
          </g>
        </g>
      }
    </svg>
    children()
  </div>
  <div class="fullness">
    <div class="slots" aria-hidden="true">
      for at in 0..@capacity_in_hand {
        if @scoops.get(at) is some(can) {
          <i class="filled swatch" style.color="{can.color().rgb()}"></i>
        } else {
          <i></i>
        }
      }
    </div>
    <output>"{@mix.total()} of {@capacity_in_hand} scoops"</output>
  </div>
}
