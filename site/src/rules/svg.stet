// Writes a grid's rectangles as SVG.
import ./grid { Grid, Ink }
import ./palette { Palette, Rgb }
import ./rectangles { Rect, cover }

// The rectangles of one color.
pub data Layer { key ink: Ink, color: Rgb, rects: List<Rect> }

pub fn layers(grid: Grid, palette: Palette) -> List<Layer> {
  cover(grid)
    .group_by(rect => rect.ink)
    .map((ink, rects) => { Layer { ink, color: palette.colors[ink], rects } })
}

// The `d` attribute of a path that has these rectangles.
pub fn path(rects: [Rect]) -> Text {
  rects.map(it => "M{it.x} {it.y}h{it.width}v{it.height}h-{it.width}z").join("")
}

// Separate elements are easier to edit, and paths make a smaller file.
pub table Markup | label: Str {
  rects          | "A <rect> each"
  paths          | "A <path> per color"
}

pub fn document(grid: Grid, palette: Palette, markup: Markup) -> Text {
  side = grid.side
  var text = `<svg xmlns="http://www.w3.org/2000/svg"`
  text.add(" width=\"{side}\" height=\"{side}\" viewBox=\"0 0 {side} {side}\"")
  text.add(" shape-rendering=\"crispEdges\">\n")
  for layer in layers(grid, palette) {
    fill = "fill=\"{layer.color.hex()}\""
    text.add(match markup {
      :rects => "<g {fill}>\n{layer.rects.map(element).join("")}</g>\n"
      :paths => "<path {fill} d=\"{path(layer.rects)}\"/>\n"
    })
  }

  text + "</svg>\n"
}

fn element(rect: Rect) -> Text {
  "<rect x=\"{rect.x}\" y=\"{rect.y}\" width=\"{rect.width}\" height=\"{rect.height}\"/>\n"
}
