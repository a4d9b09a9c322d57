import json
import test_tabs { BoundingBox, BrowserTab, css, open_tab }
import ../drill/playing { solve }
import ../drill/progress { Progress }
import ../murals/tracing { Edge, edges_of, outline_of }
import ../steps { call, fill_of }

test "the gray card waits for a call, and is put away for the next patch" with test_tabs {
  tab = open_tab("/")
  expect tab.is_disabled("Gray card")
  call(tab, "yyyyyr")
  tab.click("Gray card")
  expect fill_of(tab, ".gray-card") == "#a4a4a4ff"
  tab.click("Carry on")
  expect tab.count(css(".gray-card")) == 0 and tab.is_disabled("Gray card")
}

test "stepping closer centers the patch, but never shows past the wall's edge" {
  patches = Wall {}.mural().patches
  expect close_up(patches[0]) == (-430.0, -98.0)
  expect close_up(patches[1]) == (-560.0, -280.0)
  expect close_up(patches[4]) == (0.0, 0.0)
}

test "the painter can step closer and back" with test_tabs {
  tab = open_tab("/")
  tab.click("Step closer")
  expect tab.attribute(css(".scene"), "style") == "transform: scale(2.4) translate(-430px, -98px);"
  tab.click("Step back")
  expect tab.attribute(css(".scene"), "style") == "transform: scale(1) translate(0px, 0px);"
}

fn open_wall(number: Int) -> BrowserTab {
  var veteran = Progress()
  while veteran.wall.number < number { solve(edit veteran) }
  tab = open_tab("/")
  tab.store(:local, "progress", json.encode(veteran))
  tab
}

test "a mural that has come round again is drawn in its new shades" with test_tabs {
  tab = open_wall(3)
  expect fill_of(tab, "[data-motif=sun] .yesterday") == "#e44b2cff"
  call(tab, "yyyyyrrr")
  expect fill_of(tab, "[data-motif=sun] .today") == "#e44b2cff" and tab.is_visible("It's a match!")
}

fn is_drawn_in(edges: [Edge], drawn: BoundingBox, picture: BoundingBox) -> Bool {
  scale = picture.width / width
  points = edges.flat_map(edge => [edge.from, edge.to])
  xs = points.map(point => picture.x + point.x * scale)
  ys = points.map(point => picture.y + point.y * scale)
  sides = [
    (xs.min(), drawn.x),
    (xs.max(), drawn.x + drawn.width),
    (ys.min(), drawn.y),
    (ys.max(), drawn.y + drawn.height),
  ]
  sides.all(((traced, measured)) => traced is some(side) and (side - measured).abs() < 1.0)
}

// mural.tests finds each patch's surround from the data. This ties that to what Chromium lays out.
test "every shape is drawn in its color, in its order, and where it was traced" with test_tabs {
  wall = Wall { number: each(0..3) }
  (tab, design) = (open_wall(wall.number), wall.mural())
  picture = tab.bounding_box(css(".picture"))
  expect tab.count(css(".scene > path")) == design.background.size
  for at, stroke in design.background {
    shape = css(".scene > path:nth-child({at + 1})")
    expect tab.attribute(shape, if stroke.brush == :fill { "fill" } else { "stroke" })
      == "{stroke.color.rgb()}ff"
    expect is_drawn_in(edges_of(stroke.path), tab.bounding_box(shape), picture)
  }

  for patch in design.patches {
    shape = css("[data-motif={patch.motif.name}] .yesterday")
    expect is_drawn_in(outline_of(patch), tab.bounding_box(shape), picture)
  }
}
