// The background is a color that stands in for transparency around the shapes. This part says which
// color that is, which cells it puts outside the shapes, and when it gives way to a frame.
part of derive

// The palette color that all four corners have, if they share one.
fn background_of(large: Grid) -> Ink? {
  (ink, last) = (large.at(Point(0, 0)), large.side - 1)
  others = [Point(last, 0), Point(0, last), Point(last, last)]
  if ink != clear and others.all(corner => large.at(corner) == ink) { ink } else { none }
}

// Makes the background transparent, wherever it can be reached from the board's edge.
fn without_background(large: Grid, background: Ink?) -> Grid {
  ground = background else return large
  var rest = copy large, waiting = shapes.box(Point(0, 0), Point(large.side - 1, large.side - 1))
  while waiting.pop() is some(point) {
    if rest.at(point) != ground { continue }
    rest.set(point, clear)
    waiting.extend(point.beside())
  }

  rest
}

// Whether a cell is transparent, or shows background that can be reached from the board's edge. The
// cells beyond the edges are outside too.
fn Draft.is_outside(self, cell: Point) -> Bool {
  ink = @small.at(cell)
  ink == clear or (@background == ink and @sources(cell).any(point => @cutout.at(point) == clear))
}

// A picture can't always tell a margin around a frame from an outline around a highlight. It's
// taken for a margin if the cell has a thin line of this ink that's darker than the background, or
// has that on both sides.
fn Draft.background_yields_to(self, ink: Ink, cell: Point) -> Bool {
  ground = @background else return false
  if ink == ground { return false }
  is_darker = @is_darkest(ink, [ground])
  @scale.points_under(cell).any(point => {
    @large.at(point) == ink
      and thin_lines.speaks_for(point, cell, @large, @scale)
      and (is_darker or thin_lines.lies_on(ground, point, @large, @scale))
  })
}
