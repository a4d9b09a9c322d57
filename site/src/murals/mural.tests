import ../drill/wall { Wall, wall_count }
import ./tracing { Point, edges_of, encloses, outline_of }

// The surround has to show for this far all round a patch. The watering can has least, at about 8.
const margin = 5.0

// The one color that's under the patch and its margin, or none if there's more than one. A row of
// dots counts as a whole line.
fn ground_under(patch: Patch, mural: Mural) -> Color? {
  outline = outline_of(patch)
  center = Point { x: patch.x, y: patch.y }
  for stroke in reverse mural.background {
    edges = edges_of(stroke.path)
    reach = margin + match stroke.brush {
      :fill => 0.0
      :line(size) | :dots(size) => F64(size) / 2.0
    }

    for edge in edges.filter(edge => edge.distance(center) < patch.size + reach) {
      if encloses(outline, edge.from) { return none }
      if outline.any(side => edge.distance(side.from) < reach) { return none }
    }

    if stroke.brush == :fill and encloses(edges, outline[0].from) { return stroke.color }
  }

  none
}

test "every patch lies wholly on the color that's given as its surround" {
  mural = Wall { number: each(0..wall_count) }.mural()
  for patch in mural.patches {
    expect (patch.motif, ground_under(patch, mural)) == (patch.motif, some(patch.target.surround))
    expect outline_of(patch).all(
      side => margin <= side.from.x <= width - margin and margin <= side.from.y <= height - margin
    )
  }
}

test "a patch has no one surround if an edge, a line or a speck comes near it" {
  (pale, dark) = (Color { lightness: 900, a: 0, b: 0 }, Color { lightness: 200, a: 0, b: 0 })

  // The clock is a circle, which here runs from 106 to 294 both ways.
  clock = patch(:clock, (200.0, 200.0, 200.0), pale, Recipe { red: 1 })
  (brush, path, ground) = each<(Brush, Str, Color?)>(
    (:fill, "M300 0H960V480H300Z", some(pale)),
    (:fill, "M298 0H960V480H298Z", none),
    (:fill, "M100 200a100 100 0 1 0 200 0a100 100 0 1 0-200 0Z", some(dark)),
    (:line(10), "M0 305H960", some(pale)),
    (:line(10), "M0 303H960", none),
    (:dots(4), "M230 240h0", none),
  )

  background = [stroke(pale, :fill, "M0 0H960V480H0Z"), stroke(dark, brush, path)]
  expect ground_under(clock, Mural { title: "", background, patches: [clock; patch_count] })
    == ground
}
