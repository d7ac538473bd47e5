// A slanted edge is a staircase. It looks smooth if its steps stay equal, grow or shrink, and
// jagged where one is shorter or longer than both of its neighbors.
import ./grid { Grid, Ink, Point, clear }

// Anything longer reads as a straight edge, and not as a step in a slope.
const longest_step = 6

// The pixels of a step, and the lengths of the steps on each side of it.
pub data Step { points: List<Point>, before: Int, after: Int, ink: Ink, is_thin: Bool }

// One side of the shapes that have an ink. `out` points away from them.
data Edge { ink: Ink, out: Point }

// An edge has two sides and a line has four, so of the steps that touch, only one is reported.
pub fn uneven_steps(grid: Grid) -> List<Step> {
  var steps = List<Step>()
  for point in grid.points() {
    ink = grid.at(point)
    if ink == clear { continue }
    for out in Point(0, 0).beside() {
      if uneven_step_from(point, Edge { ink, out }, grid) is some(step) { steps.push(step) }
    }
  }

  var reported = List<Step>(), marked = Set<Point>()
  for step in steps.sorted_by(step => (not step.is_thin, step.ink)) {
    if step.points.all(point => marked.has(point)) { continue }
    for point in step.points + step.points.flat_map(it => it.beside().list()) { marked.add(point) }
    reported.push(step)
  }

  reported
}

fn uneven_step_from(start: Point, edge: Edge, grid: Grid) -> Step? {
  (right, down) = (edge.out.y.abs(), edge.out.x.abs())
  previous = start.moved(-right, -down)
  if not edge.has(start, grid) or edge.has(previous, grid) { return none }
  length = edge.run(start, right, down, grid)
  if length > longest_step { return none }
  next = start.moved(right * length, down * length)
  if edge.forks_at(previous, grid) or edge.forks_at(next, grid) { return none }

  for rise in [1, -1] {
    (x, y) = (edge.out.x * rise, edge.out.y * rise)
    before = edge.whole_step(previous.moved(-x, -y), -right, -down, grid)
    after = edge.whole_step(next.moved(x, y), right, down, grid)
    if before == 0 or after == 0 or min(before, after) <= length <= max(before, after) { continue }
    points = List.filled_by(length, index => start.moved(right * index, down * index))
    is_thin = points.all(point => edge.opposite().has(point, grid))
    return Step { points, before, after, ink: edge.ink, is_thin }
  }

  none
}

fn Edge.has(self, point: Point, grid: Grid) -> Bool {
  grid.at(point) == @ink and grid.at(point.moved(@out.x, @out.y)) != @ink
}

// How many pixels in a row are on this edge, going from `start` in one direction.
fn Edge.run(self, start: Point, right: Int, down: Int, grid: Grid) -> Int {
  var length = 0
  while @has(start.moved(right * length, down * length), grid) { length += 1 }

  length
}

// Where another line branches from a thin one, it hides part of a step. The other side shows it
// all.
fn Edge.whole_step(self, start: Point, right: Int, down: Int, grid: Grid) -> Int {
  if not @has(start, grid) { return 0 }
  max(@run(start, right, down, grid), @opposite().run(start, right, down, grid))
}

// Whether the line goes round both sides of this point, and so has no one slope.
fn Edge.forks_at(self, point: Point, grid: Grid) -> Bool {
  if grid.at(point) == @ink { return false }
  [1, -1].all(way => grid.at(point.moved(@out.x * way, @out.y * way)) == @ink)
}

fn Edge.opposite(self) -> Edge { Edge { ink: @ink, out: Point(-@out.x, -@out.y) } }
