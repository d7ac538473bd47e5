// Grids, shapes and changes for the other tests to work on.
import random
import ./grid { Grid, Ink, Point, Side, clear }
import ./icon { Change, Dab }
import ./shapes

pub type Place = Int where 0 <= it < 32
pub type Extent = Int where 1 <= it <= 12

// There are only a few inks, so that patches of the same one often meet.
pub type FewInks = u8 where it <= 3

pub data Patch { x: Place, y: Place, width: Extent, height: Extent, ink: FewInks }

pub fn patchwork(side: Side, patches: [Patch]) -> Grid {
  var grid = Grid.blank(side)
  for patch in patches {
    for down in 0..patch.height {
      for right in 0..patch.width { grid.set(Point(patch.x + right, patch.y + down), patch.ink) }
    }
  }

  grid
}

// Noise in up to three colors, which soon has every way that a few pixels can meet.
pub fn speckles(side: Side, seed: u32) -> Grid {
  var grid = Grid.blank(side), dice = random.new(seed)
  inks = 2 + dice.below(3)
  for point in grid.points() { grid.set(point, u8(dice.below(inks))) }

  grid
}

// A few wobbly lines that may cross, on a ground that may be colored.
pub fn scribbles(side: Side, seed: u32) -> Grid {
  var grid = Grid.blank(side), dice = random.new(seed)
  ground = if dice.chance(0.5) { clear } else { 4 }
  for point in grid.points() { grid.set(point, ground) }

  for _ in 0..=dice.below(side / 4) {
    var stops: List<Point> = [Point(dice.below(side), dice.below(side))]
    for index in 0..6 {
      stops.push(stops[index].moved(dice.below(13) - 6, dice.below(13) - 6))
    }

    ink = u8(1 + dice.below(3))
    for point in shapes.trail(stops) { grid.set(point, ink) }
  }

  grid
}

// The same drawing, on a ground that leaves nothing transparent.
pub fn filled(drawing: Grid, ground: Ink = 4) -> Grid {
  var grid = copy drawing
  for point in drawing.points() {
    if drawing.at(point) == clear { grid.set(point, ground) }
  }

  grid
}

// A box that keeps this far from each of the board's edges.
pub fn inset_box(side: Int, margin: Int) -> List<Point> {
  shapes.box(Point(margin, margin), Point(side - 1 - margin, side - 1 - margin))
}

// The first and last of some pixels, and how many there are.
pub fn extent_of(points: [Point]) -> Text {
  (first, last) = (points[0], points[points.size - 1])
  "{first.x},{first.y} to {last.x},{last.y}: {points.size}"
}

// The change that paints one pixel.
pub fn dot(side: Side, x: Int, y: Int, ink: Ink) -> Change {
  :paint(side, [Dab { point: Point(x, y), ink }])
}

pub type Axis = left_right | top_bottom

pub const mirrors: List<List<Axis>> = [[:left_right], [:top_bottom], [:left_right, :top_bottom]]

fn reflected(point: Point, axis: Axis, side: Side) -> Point {
  match axis {
    :left_right => Point(side - 1 - point.x, point.y)
    :top_bottom => Point(point.x, side - 1 - point.y)
  }
}

pub fn mirrored(drawing: Grid, axes: [Axis]) -> Grid {
  var grid = copy drawing
  for axis in axes {
    for point in grid.points() { grid.set(reflected(point, axis, grid.side), grid.at(point)) }
  }

  grid
}

pub fn is_mirrored(grid: Grid, axes: [Axis]) -> Bool {
  axes.all(axis => grid.points().all(it => grid.at(it) == grid.at(reflected(it, axis, grid.side))))
}

// A drawing whose rows are separated by spaces.
pub fn sketch(side: Side, rows: Str) -> Grid { Grid.drawn(side, rows.replace(" ", "\n")) }

// The reverse of `sketch`.
pub fn rows_of(grid: Grid) -> Text { grid.drawing().join(" ") }
