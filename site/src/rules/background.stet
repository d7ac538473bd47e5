// A picture can't always tell a margin around a frame from an outline around a highlight. This is
// the rule that decides.
import ./grid { Grid, Ink, Point, clear }
import ./palette { Palette }
import ./scale { Scale }
import ./shapes
import ./thin_lines

// The palette color that all four corners have, if they share one.
pub fn of(large: Grid) -> Ink? {
  (ink, last) = (large.at(Point(0, 0)), large.side - 1)
  others = [Point(last, 0), Point(0, last), Point(last, last)]
  if ink != clear and others.all(corner => large.at(corner) == ink) { ink } else { none }
}

// Makes the background transparent, wherever it can be reached from the board's edge.
pub fn removed(large: Grid) -> Grid {
  ground = of(large) else return large
  var rest = copy large, waiting = shapes.box(Point(0, 0), Point(large.side - 1, large.side - 1))
  while waiting.pop() is some(point) {
    if rest.at(point) != ground { continue }
    rest.set(point, clear)
    waiting.extend(point.beside())
  }

  rest
}

// Whether the cell has a thin line of this ink that's darker than the background, or has that on
// both sides.
pub fn yields_to(
  ink: Ink,
  ground: Ink,
  cell: Point,
  large: Grid,
  scale: Scale,
  palette: Palette,
) -> Bool {
  if ink == ground { return false }
  is_darker = palette.darkness(ink) > palette.darkness(ground)
  scale.points_under(cell).any(point => {
    large.at(point) == ink
      and thin_lines.speaks_for(point, cell, large, scale)
      and (is_darker or thin_lines.lies_on(ground, point, large, scale))
  })
}
