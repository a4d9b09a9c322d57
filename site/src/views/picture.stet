// Draws a wall.
import ../drill/target { Target }
import ../drill/wall { Wall }
import ../murals/motif { Motif }
import ../murals/mural { Patch, PatchNumber, Stroke, height, width }
import ../paint/color { Color, bench_gray }

const close_zoom = 2.4

// The patch that's being worked on, and how the painter is looking at it.
pub data Gaze { patch: PatchNumber, is_close: Bool, has_card: Bool }

pub view Picture(wall: Wall, gaze: Gaze? = none) {
  live design = wall.mural()

  (zoom, (x, y)) = match gaze {
    some(near) if near.is_close => (close_zoom, close_up(@design.patches[near.patch]))
    else => (1.0, (0.0, 0.0))
  }

  <svg class="picture" viewBox="0 0 {width} {height}" role="img" aria-label={@design.title}>
    // Yesterday's paint runs a little way under today's, so that no hairline shows between them.
    <clipPath id="left-half"><rect x="-55" y="-55" width="56" height="110"/></clipPath>
    <clipPath id="right-half"><rect x="0" y="-55" width="55" height="110"/></clipPath>
    <g class="scene" style.transform="scale({zoom}) translate({x}px, {y}px)">
      for at, stroke in @design.background key at { <Background stroke={stroke}/> }
      <Bricks/>
      for at, patch in @design.patches key patch.motif {
        <g
          data-motif={patch.motif.name}
          transform="translate({patch.x} {patch.y}) scale({patch.size / 100.0})"
        >
          if gaze is some(current) and current.patch == at { <Tape has_card={current.has_card}/> }
          <Stencil motif={patch.motif} target={wall.target(at)} coat={wall.coats[at]?.color()}/>
        </g>
      }
    </g>
  </svg>
}

// How far to slide the wall to bring a patch as near the middle as the wall's edges allow.
fn close_up(patch: Patch) -> (F64, F64) {
  (seen_width, seen_height) = (width / close_zoom, height / close_zoom)
  (
    (seen_width / 2.0 - patch.x).clamp(seen_width - width, 0.0),
    (seen_height / 2.0 - patch.y).clamp(seen_height - height, 0.0),
  )
}

// The card gives the patch the same surround as the bucket, which takes the illusion away.
view Tape(has_card: Bool) {
  if has_card {
    <rect
      class="gray-card"
      x="-76"
      y="-76"
      width="152"
      height="152"
      rx="3"
      fill="{bench_gray.rgb()}"
    />
  } else {
    for turn in [0, 90, 180, 270] {
      <path class="tape" d="M-59-59h22v5h-17v17h-5Z" transform="rotate({turn})"/>
    }
  }
}

view Background(stroke: Stroke) {
  paint = stroke.color.rgb()

  match stroke.brush {
    :fill => <path d={stroke.path} fill="{paint}"/>
    :line(size) => <path class="line" d={stroke.path} stroke="{paint}" stroke-width={size}/>
    :dots(size) => <path
      class="line"
      d={stroke.path}
      stroke="{paint}"
      stroke-width={size}
      stroke-dasharray="0 {size * 3}"
    />
  }
}

// The mortar goes under the patches, so that nothing tints the colors that are being judged.
view Bricks() {
  <g class="mortar">
    for course in 0..16 {
      top = course * 30
      <path d="M0 {top}H{width}" stroke-width="1.5"/>
      <path
        d="M{course % 2 * 40 - 60} {top + 15}H{width}"
        stroke-width="30"
        stroke-dasharray="1.5 78.5"
      />
    }
  </g>
}

view Stencil(motif: Motif, target: Target, coat: Color?) {
  outline = motif.outline()

  <path class="yesterday" d={outline} clip-path="url(#left-half)" fill="{target.color().rgb()}"/>
  <g clip-path="url(#right-half)">
    if coat is some(paint) {
      <path class="today" d={outline} fill="{paint.rgb()}"/>
    } else {
      <path class="chalk" d={outline} class.on-light={target.surround.lightness > 750}/>
    }
  </g>
}
