import ./grid { Point, clear }
import ./sketches { Patch, patchwork, sketch }

const flag = sketch(4, "1555 1555 1... 1..1")

test "rectangles are grouped by color" {
  expect document(flag, Palette.starter(), :rects) == """
    <svg xmlns="http://www.w3.org/2000/svg" width="4" height="4" viewBox="0 0 4 4" shape-rendering="crispEdges">
    <g fill="#1f1b33">
    <rect x="0" y="0" width="1" height="4"/>
    <rect x="3" y="3" width="1" height="1"/>
    </g>
    <g fill="#ef4b57">
    <rect x="1" y="0" width="3" height="2"/>
    </g>
    </svg>

    """
}

test "paths have the same rectangles" {
  expect document(flag, Palette.starter(), :paths).lines()[1..] == [
    `<path fill="#1f1b33" d="M0 0h1v4h-1zM3 3h1v1h-1z"/>`,
    `<path fill="#ef4b57" d="M1 0h3v2h-3z"/>`,
    "</svg>",
  ]
}

test "the written file paints each opaque pixel once, in its color" (patches: List<Patch>) {
  (drawn, starter) = (patchwork(32, patches), Palette.starter())
  var fill = "", painted = Map<Point, Text>()
  for line in document(drawn, starter, :rects).lines() {
    parts = line.split('"').list()
    if line.starts_with("<g ") { fill = parts[1] }
    if not line.starts_with("<rect ") { continue }
    [left, top, width, height] = parts.filter_map(it => it.to_int()) else panic("a broken <rect>")
    for y in top..top + height {
      for x in left..left + width { expect painted.put(Point(x, y), fill) is none }
    }
  }

  opaque = drawn.points().filter(point => drawn.at(point) != clear)
  expect painted == Map.of(opaque, point => (point, starter.colors[drawn.at(point)].hex()))
}
