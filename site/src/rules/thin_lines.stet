// A line that's narrower than a small pixel would lose every vote by area, and vanish.
import ./grid { Grid, Point, clear }
import ./rectangles { Rect, is_solid }
import ./scale { Scale }

// Whether a pixel is part of a thin line that belongs in this cell. A line that straddles two cells
// goes to the one that has its middle, so it's neither lost nor doubled.
pub fn speaks_for(point: Point, cell: Point, large: Grid, scale: Scale) -> Bool {
  width = scale.cell_width()
  if large.at(point) == clear or is_in_block(point, width, large) { return false }
  x = 2 * point.x + 1 + halves_to_middle(point, Point(1, 0), width, large)
  y = 2 * point.y + 1 + halves_to_middle(point, Point(0, 1), width, large)
  scale.holds(cell.x, x) and scale.holds(cell.y, y)
}

// Whether the pixel is in a square of its own color that's this wide.
fn is_in_block(point: Point, width: Int, grid: Grid) -> Bool {
  ink = grid.at(point)
  for y in point.y - width + 1..=point.y {
    for x in point.x - width + 1..=point.x {
      if is_solid(Rect { x, y, width, height: width, ink }, grid) { return true }
    }
  }

  false
}

// How far it is to the middle of the line in one direction, or 0 if the line runs that way.
fn halves_to_middle(point: Point, way: Point, width: Int, grid: Grid) -> Int {
  ahead = reach(point, way.x, way.y, grid)
  behind = reach(point, -way.x, -way.y, grid)
  if ahead + behind + 1 < width { ahead - behind } else { 0 }
}

// How many more pixels in a row have this opaque one's color.
fn reach(point: Point, right: Int, down: Int, grid: Grid) -> Int {
  var steps = 1
  while grid.at(point.moved(right * steps, down * steps)) == grid.at(point) { steps += 1 }

  steps - 1
}
