// Draws a wall.
import ../drill/wall { Wall }
import ../murals/mural { Patch, PatchNumber, Stroke, height, width }
import ../paint/color { Color }

// `taped` is the patch that's being worked on.
pub view Picture(wall: Wall, taped: PatchNumber? = none) {
  live design = wall.mural()

  <svg class="picture" viewBox="0 0 {width} {height}" role="img" aria-label={@design.title}>
    for at, stroke in @design.background key at { <Background stroke={stroke}/> }
    <Bricks/>
    // Yesterday's paint runs a little way under today's, so that no hairline shows between them.
    <clipPath id="left-half"><rect x="-55" y="-55" width="56" height="110"/></clipPath>
    <clipPath id="right-half"><rect x="0" y="-55" width="55" height="110"/></clipPath>
    for at, patch in @design.patches key at {
      <Stencil patch={patch} yesterday={wall.target(at).color()} today={wall.coats[at]?.color()}/>
    }
    if taped is some(at) { <Tape key={at} patch={@design.patches[at]}/> }
  </svg>
}

view Tape(patch: Patch) {
  <g class="tape" transform="translate({patch.x} {patch.y}) scale({patch.size / 100.0})">
    for turn in [0, 90, 180, 270] {
      <path d="M-59-59h22v5h-17v17h-5Z" transform="rotate({turn})"/>
    }
  </g>
}

view Background(stroke: Stroke) {
  paint = stroke.color.rgb()

  match stroke.brush {
    :fill => <path d={stroke.path} fill="{paint}"/>
    :line(size) => <path class="line" d={stroke.path} stroke="{paint}" stroke-width={size}/>
    :dots(size) => <path
      class="line"
      d={stroke.path}
      stroke="{paint}"
      stroke-width={size}
      stroke-dasharray="0 {size * 3}"
    />
  }
}

// The mortar goes under the patches, so that nothing tints the colors that are being judged.
view Bricks() {
  <g class="mortar">
    for course in 0..16 {
      top = course * 30
      <path d="M0 {top}H{width}" stroke-width="1.5"/>
      <path
        d="M{course % 2 * 40 - 60} {top + 15}H{width}"
        stroke-width="30"
        stroke-dasharray="1.5 78.5"
      />
    }
  </g>
}

view Stencil(patch: Patch, yesterday: Color, today: Color?) {
  outline = patch.motif.outline()

  <g
    data-motif={patch.motif.name}
    transform="translate({patch.x} {patch.y}) scale({patch.size / 100.0})"
    fill-rule="evenodd"
  >
    <path class="yesterday" clip-path="url(#left-half)" d={outline} fill="{yesterday.rgb()}"/>
    if today is some(coat) {
      <path class="today" clip-path="url(#right-half)" d={outline} fill="{coat.rgb()}"/>
    } else {
      <path
        class="chalk"
        clip-path="url(#right-half)"
        class.on-light={patch.target.surround.lightness > 750}
        d={outline}
      />
    }
  </g>
}
