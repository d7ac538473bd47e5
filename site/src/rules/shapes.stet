// The pixels of lines, boxes, ovals and fills.
import ./grid { Grid, Point }

// The longer direction is shared out evenly among the steps, so the ends aren't short.
pub fn line(from: Point, to: Point) -> List<Point> {
  (across, down) = (to.x - from.x, to.y - from.y)
  count = max(across.abs(), down.abs()) + 1
  List.filled_by(count, index => from.moved(share(across, index, count), share(down, index, count)))
}

fn share(distance: Int, index: Int, count: Int) -> Int {
  part = (2 * index + 1) * (distance.abs() + 1) / (2 * count)
  if distance < 0 { -part } else { part }
}

// Joins up the points that a pointer passed through.
pub fn trail(points: [Point]) -> List<Point> {
  var joined = points.first_items(1).list()
  for index in 1..points.size { joined.extend(line(points[index - 1], points[index])[1..]) }

  joined
}

// Drops the pixel at the elbow of each L that a hand makes on its way along a slant. A right angle
// between two straight runs stays.
pub fn without_elbows(points: [Point]) -> List<Point> {
  var kept = List<Point>()
  for index, point in points {
    is_elbow = are_diagonal(kept.last(), points.get(index + 1), 1)
    is_right_angle = are_diagonal(points.get(index - 2), points.get(index + 2), 2)
      and is_level(points[index - 2], point)
    if is_right_angle or not is_elbow { kept.push(point) }
  }

  kept
}

fn are_diagonal(first: Point?, second: Point?, distance: Int) -> Bool {
  (some(a), some(b)) = (first, second) else return false
  (a.x - b.x).abs() == distance and (a.y - b.y).abs() == distance
}

fn is_level(a: Point, b: Point) -> Bool { a.x == b.x or a.y == b.y }

// Every pixel between two opposite corners.
pub fn block(from: Point, to: Point) -> List<Point> {
  var points = List<Point>()
  for y in min(from.y, to.y)..=max(from.y, to.y) {
    for x in min(from.x, to.x)..=max(from.x, to.x) { points.push(Point(x, y)) }
  }

  points
}

pub fn box(from: Point, to: Point) -> List<Point> {
  block(from, to).filter(point => is_level(point, from) or is_level(point, to))
}

pub fn oval(from: Point, to: Point) -> List<Point> {
  block(from, to).filter(point => is_on_rim(point, from, to) and not is_rim_corner(point, from, to))
}

fn is_on_rim(point: Point, from: Point, to: Point) -> Bool {
  is_in_oval(point, from, to) and not point.beside().all(other => is_in_oval(other, from, to))
}

// At some sizes the rim turns through a doubled corner, and is still closed without it.
fn is_rim_corner(point: Point, from: Point, to: Point) -> Bool {
  right = if 2 * point.x < from.x + to.x { 1 } else { -1 }
  down = if 2 * point.y < from.y + to.y { 1 } else { -1 }
  is_on_rim(point.moved(right, 0), from, to)
    and is_on_rim(point.moved(0, down), from, to)
    and not is_on_rim(point.moved(right, down), from, to)
}

// This measures from the center, in halves of a pixel.
fn is_in_oval(point: Point, from: Point, to: Point) -> Bool {
  (width, height) = ((to.x - from.x).abs() + 1, (to.y - from.y).abs() + 1)
  (x, y) = ((2 * point.x - from.x - to.x).abs(), (2 * point.y - from.y - to.y).abs())

  // The middle rows and columns always count, or a narrow oval would stop short of its ends.
  if x <= 1 or y <= 1 { return x < width and y < height }
  (x * height).pow(2) + (y * width).pow(2) <= (width * height).pow(2)
}

// The pixels of one ink that are joined to `start` by their edges. A diagonal line holds them in.
pub fn region(grid: Grid, start: Point) -> List<Point> {
  var seen = Set<Point>(), found = List<Point>()
  var waiting: List<Point> = [start]
  while waiting.pop() is some(point) {
    if not point.is_within(grid.side) or grid.at(point) != grid.at(start) { continue }
    if seen.has(point) { continue }
    seen.add(point)
    found.push(point)
    waiting.extend(point.beside())
  }

  found
}
