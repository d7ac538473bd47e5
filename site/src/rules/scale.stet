// How the pixels of a large grid lie under the cells of a smaller one. Positions are kept as whole
// numbers by measuring in units of which a large pixel has `small`, and a cell has `large`.
import ./grid { Point, Side }

pub data Scale { large: Side, small: Side }

// How many large pixels it takes to span a cell.
pub fn Scale.cell_width(self) -> Int { Int(@large).ceil_div(@small) }

pub fn Scale.points_under(self, cell: Point) -> List<Point> {
  var points = List<Point>()
  for y in (cell.y * @large).floor_div(@small)..((cell.y + 1) * @large).ceil_div(@small) {
    for x in (cell.x * @large).floor_div(@small)..((cell.x + 1) * @large).ceil_div(@small) {
      points.push(Point(x, y))
    }
  }

  points
}

pub fn Scale.shared_area(self, point: Point, cell: Point) -> Int {
  @shared_length(point.x, cell.x) * @shared_length(point.y, cell.y)
}

fn Scale.shared_length(self, pixel: Int, cell: Int) -> Int {
  min((pixel + 1) * @small, (cell + 1) * @large) - max(pixel * @small, cell * @large)
}

// Whether a column or row of cells has a position, which is given in halves of a large pixel. To
// treat both sides alike, a boundary goes to the cell that's farther from the middle, and the
// middle itself goes to both.
pub fn Scale.holds(self, cell: Int, halves: Int) -> Bool {
  before = (halves * @small - 1) / (2 * @large)
  after = halves * @small / (2 * @large)
  (halves <= @large and cell == before) or (halves >= @large and cell == after)
}
