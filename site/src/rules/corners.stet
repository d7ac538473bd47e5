// A doubled corner is a pixel where a thin line takes an L to make a diagonal step. The line stays
// joined without it, and looks lumpy with it.
//
//     ##x..        ##...
//     ..###        ..###
import ./grid { Grid, Ink, Point, clear, is_drawn_in }

// If this pixel is a doubled corner, gives the ink that should take its place.
pub fn ink_behind(grid: Grid, point: Point) -> Ink? {
  claim if result is some(ink) { is_drawn_in(grid, ink) }

  own = grid.at(point)
  if own == clear { return none }
  right = try lone_arm(grid, point, 1, 0)
  down = try lone_arm(grid, point, 0, 1)
  outside = grid.at(point.moved(-right, -down))
  if outside == own or grid.at(point.moved(right, down)) == own { return none }

  // Two long arms make a right angle that was meant, such as a box's.
  tips = [point.moved(2 * right, 0), point.moved(0, 2 * down)]
  if tips.all(tip => grid.at(tip) == own) { return none }

  // There's no ground beyond the edges, so nothing is behind a corner of the board itself.
  (in_column, in_row) = (point.moved(0, -down), point.moved(-right, 0))
  match (in_column.is_within(grid.side), in_row.is_within(grid.side)) {
    (true, true) if grid.at(in_column) == outside => outside
    (_, true) => grid.at(in_row)
    (true, false) => grid.at(in_column)
    (false, false) => none
  }
}

// If the line leaves the point on just one side along an axis, gives that side as 1 or -1.
fn lone_arm(grid: Grid, point: Point, x: Int, y: Int) -> Int? {
  goes_on = grid.at(point.moved(x, y)) == grid.at(point)
  goes_back = grid.at(point.moved(-x, -y)) == grid.at(point)
  if goes_on == goes_back { none } else if goes_on { 1 } else { -1 }
}

// Corners often come in pairs, of which only one may go. Taking them in this order treats the two
// halves of a mirrored drawing alike.
pub fn outermost_first(point: Point, side: Int) -> (Int, Int) {
  (-(2 * point.x + 1 - side).abs(), -(2 * point.y + 1 - side).abs())
}
