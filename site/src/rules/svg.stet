// Writes a grid's rectangles as SVG.
import ./grid { Grid, Ink, Point, Side, clear }
import ./palette { Palette, Rgb }
import ./rectangles { Rect, cover, covers, has_area }

// The rectangles of one color.
pub data Layer { key ink: Ink, color: Rgb, rects: List<Rect> }

// Between them, the layers have one rectangle over each opaque pixel and none anywhere else. Its
// layer has the color that the palette gives that pixel.
pub spec fn paint_exactly(stack: [Layer], grid: Grid, palette: Palette) -> Bool {
  every point: Point {
    coats = stack.sum(layer => layer.rects.count(rect => covers(rect, point)))
    coats == (if grid.at(point) == clear { 0 } else { 1 }) and every layer in stack {
      every rect in layer.rects {
        if covers(rect, point) { palette.colors.get(grid.at(point)) == layer.color }
      }
    }
  }
}

pub fn layers(grid: Grid, palette: Palette) -> List<Layer> {
  claim paint_exactly(result, grid, palette)
  claim result.all(layer => layer.rects.all(rect => has_area(rect)))

  // No ink is split between two layers.
  claim every later in 0..result.size {
    every earlier in 0..later { result[earlier].ink != result[later].ink }
  }

  all = cover(grid)
  groups = all.group_by(rect => rect.ink)
  stack = groups.map((ink, rects) => { Layer { ink, color: palette.colors[ink], rects } })
  prove every point: Point {
    stack.sum(layer => layer.rects.count(rect => covers(rect, point)))
      == all.count(rect => covers(rect, point))
  } by {
    sum_by_groups(all, rect => rect.ink, groups, rect => if covers(rect, point) { 1 } else { 0 })
  }

  stack
}

// In a path, a rectangle is a move to its corner, three of its sides, and a close.
spec fn spelled_outline(rect: Rect) -> [u8] {
  "M{rect.x} {rect.y}h{rect.width}v{rect.height}h-{rect.width}z".bytes
}

spec fn spelled_element(rect: Rect) -> [u8] {
  "<rect x=\"{rect.x}\" y=\"{rect.y}\" width=\"{rect.width}\" height=\"{rect.height}\"/>\n".bytes
}

spec fn spelled_layer(layer: Layer, markup: Markup) -> [u8] {
  fill = "fill=\"{layer.color.hex()}\"".bytes
  match markup {
    :rects =>
      "<g ".bytes + fill + ">\n".bytes + layer.rects.flat_map(spelled_element) + "</g>\n".bytes
    :paths =>
      "<path ".bytes + fill + " d=\"".bytes + layer.rects.flat_map(spelled_outline) + "\"/>\n".bytes
  }
}

// The `d` attribute of a path that has these rectangles.
pub fn path(rects: [Rect]) -> Text {
  claim result.bytes == rects.flat_map(spelled_outline)

  var text = ""
  for it in rects {
    text.add("M{it.x} {it.y}h{it.width}v{it.height}h-{it.width}z")
  }

  text
}

// Separate elements are easier to edit, and paths make a smaller file.
pub table Markup | label: Str {
  rects          | "A <rect> each"
  paths          | "A <path> per color"
}

pub fn document(grid: Grid, palette: Palette, markup: Markup) -> Text {
  // The file spells out each rectangle of each layer once, and nothing else.
  claim result.bytes
    == opening_tag(grid.side).bytes
      + layers(grid, palette).flat_map(layer => spelled_layer(layer, markup))
      + "</svg>\n".bytes

  var text = opening_tag(grid.side)
  for layer in layers(grid, palette) { text.add(layer.text(markup)) }

  text + "</svg>\n"
}

fn opening_tag(side: Side) -> Text {
  var text = `<svg xmlns="http://www.w3.org/2000/svg"`
  text.add(" width=\"{side}\" height=\"{side}\" viewBox=\"0 0 {side} {side}\"")
  text + " shape-rendering=\"crispEdges\">\n"
}

fn Layer.text(self, markup: Markup) -> Text {
  claim result.bytes == spelled_layer(self, markup)

  fill = "fill=\"{@color.hex()}\""
  match markup {
    :rects => "<g {fill}>\n{elements(@rects)}</g>\n"
    :paths => "<path {fill} d=\"{path(@rects)}\"/>\n"
  }
}

fn elements(rects: [Rect]) -> Text {
  claim result.bytes == rects.flat_map(spelled_element)

  var text = ""
  for rect in rects { text.add(element(rect)) }

  text
}

fn element(rect: Rect) -> Text {
  "<rect x=\"{rect.x}\" y=\"{rect.y}\" width=\"{rect.width}\" height=\"{rect.height}\"/>\n"
}
