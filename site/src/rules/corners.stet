// A doubled corner is a pixel where a thin line takes an L to make a diagonal step. The line stays
// joined without it, and looks lumpy with it.
//
//     ##x..        ##...
//     ..###        ..###
import ./grid { Grid, Ink, Point, clear }

// If this pixel is a doubled corner, gives the ink that should take its place.
pub fn ink_behind(grid: Grid, point: Point) -> Ink? {
  claim if result is some(ink) {
    any other: Point { grid.at(other) == ink }
  }

  if grid.at(point) == clear { return none }
  for (right, down) in [(1, 1), (1, -1), (-1, 1), (-1, -1)] {
    if not is_doubled(grid, point, right, down) { continue }
    vertical = grid.at(point.moved(0, -down))
    if vertical == grid.at(point.moved(-right, -down)) { return vertical }
    return grid.at(point.moved(-right, 0))
  }

  none
}

// The line's two arms leave the point in the directions `right` and `down`, each 1 or -1.
fn is_doubled(grid: Grid, point: Point, right: Int, down: Int) -> Bool {
  ink = grid.at(point)
  arms = [(right, 0), (0, down)]
  gaps = [(-right, 0), (0, -down), (right, down), (-right, -down)]
  if not arms.all(((x, y)) => grid.at(point.moved(x, y)) == ink) { return false }
  if gaps.any(((x, y)) => grid.at(point.moved(x, y)) == ink) { return false }

  // Two long arms make a right angle that was meant, such as a box's.
  not arms.all(((x, y)) => grid.at(point.moved(2 * x, 2 * y)) == ink)
}

// Corners often come in pairs, of which only one may go. Taking them in this order treats the two
// halves of a mirrored drawing alike.
pub fn outermost_first(point: Point, side: Int) -> (Int, Int) {
  (-(2 * point.x + 1 - side).abs(), -(2 * point.y + 1 - side).abs())
}
