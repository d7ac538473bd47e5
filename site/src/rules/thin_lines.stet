// A line that's narrower than a small pixel would lose every vote by area, and vanish.
import ./grid { Grid, Ink, Point, clear }
import ./rectangles { Rect, is_solid }
import ./scale { Scale }

// Whether a pixel is part of a thin line that belongs in this cell. A line that straddles two cells
// goes to the one that has its middle, so it's neither lost nor doubled.
pub fn speaks_for(point: Point, cell: Point, large: Grid, scale: Scale) -> Bool {
  width = scale.cell_width()
  if large.at(point) == clear or is_in_block(point, width, large) { return false }
  x = 2 * point.x + 1 + halves_to_middle(point, Point(1, 0), width, large)
  y = 2 * point.y + 1 + halves_to_middle(point, Point(0, 1), width, large)
  scale.holds(cell.x, x) and scale.holds(cell.y, y)
}

// Whether the pixel is in a square of its own color that's this wide.
fn is_in_block(point: Point, width: Int, grid: Grid) -> Bool {
  ink = grid.at(point)
  for y in point.y - width + 1..=point.y {
    for x in point.x - width + 1..=point.x {
      if is_solid(Rect { x, y, width, height: width, ink }, grid) { return true }
    }
  }

  false
}

// How far it is to the middle of the line in one direction, or 0 if the line runs that way.
fn halves_to_middle(point: Point, way: Point, width: Int, grid: Grid) -> Int {
  ahead = reach(point, way.x, way.y, grid)
  behind = reach(point, -way.x, -way.y, grid)
  if ahead + behind + 1 < width { ahead - behind } else { 0 }
}

// Whether a thin line has the ground on both sides, at this pixel of it.
pub fn lies_on(ground: Ink, point: Point, large: Grid, scale: Scale) -> Bool {
  across = cuts_across(point, scale.cell_width(), large)
  not across.is_empty() and across.all(cut => cut.between == (ground, ground))
}

// A straight run of one color, and the inks that lie past its two ends.
data Cut { length: Int, between: (Ink, Ink) }

// The shortest way through a line is the one across it. At a corner or a fork, that's a slant.
fn cuts_across(point: Point, width: Int, grid: Grid) -> List<Cut> {
  (row, column) = (cut_through(point, 1, 0, grid), cut_through(point, 0, 1, grid))
  shortest = min(row.length, column.length)
  if shortest < width { return [row, column].filter(cut => cut.length == shortest) }
  slants = [cut_through(point, 1, 1, grid), cut_through(point, 1, -1, grid)]
  slants.filter(cut => cut.length < width)
}

fn cut_through(point: Point, right: Int, down: Int, grid: Grid) -> Cut {
  ahead = reach(point, right, down, grid) + 1
  behind = reach(point, -right, -down, grid) + 1
  before = grid.at(point.moved(-right * behind, -down * behind))
  after = grid.at(point.moved(right * ahead, down * ahead))
  Cut { length: ahead + behind - 1, between: (before, after) }
}

// How many more pixels in a row have this opaque one's color.
fn reach(point: Point, right: Int, down: Int, grid: Grid) -> Int {
  var steps = 1
  while grid.at(point.moved(right * steps, down * steps)) == grid.at(point) { steps += 1 }

  steps - 1
}
