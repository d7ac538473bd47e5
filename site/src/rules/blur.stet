// What an ordinary resize would make of the icon. It's only shown for comparison.
import colors { Color }
import ./grid { Grid, Point, Side }
import ./palette { Palette }
import ./scale { Scale }

// The average color of each cell that has anything under it.
pub fn shrink(large: Grid, side: Side, palette: Palette) -> Map<Point, Color> {
  scale = Scale { large: large.side, small: side }
  var cells = Map<Point, Color>()
  for cell in Grid.blank(side).points() {
    if average(cell, large, scale, palette) is some(color) { cells[cell] = color }
  }

  cells
}

fn average(cell: Point, large: Grid, scale: Scale, palette: Palette) -> Color? {
  var red = 0, green = 0, blue = 0, covered = 0
  for point in scale.points_under(cell) {
    color = palette.colors.get(large.at(point)) else continue
    area = scale.shared_area(point, cell)
    red += area * color.red
    green += area * color.green
    blue += area * color.blue
    covered += area
  }

  if covered == 0 { return none }
  opacity = 255 * covered / (scale.large * scale.large)
  colors.rgb(u8(red / covered), u8(green / covered), u8(blue / covered)).with_alpha(u8(opacity))
}
