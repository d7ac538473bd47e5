// A square of pixels. Every size of the icon is one of these.

// A pixel holds the number of a palette color, so changing a color changes every pixel that has it.
pub type Ink = u8

// The ink of a transparent pixel.
pub const clear: Ink = 0

pub const max_side = 64

pub type Side = Int where 1 <= it <= max_side

// A pixel's column and row, from 0 at the top left.
pub data Point { x: Int, y: Int }

pub fn Point.new(x: Int, y: Int) -> Point { Point { x, y } }

pub fn Point.moved(self, right: Int, down: Int) -> Point { Point(@x + right, @y + down) }

// The four pixels that share an edge with this one.
pub fn Point.beside(self) -> [Point; 4] {
  [@moved(0, -1), @moved(-1, 0), @moved(1, 0), @moved(0, 1)]
}

// The eight pixels that share an edge or a corner with this one.
pub fn Point.around(self) -> List<Point> {
  @beside().list() + [@moved(-1, -1), @moved(1, -1), @moved(-1, 1), @moved(1, 1)]
}

pub fn Point.is_within(self, side: Int) -> Bool { 0 <= @x < side and 0 <= @y < side }

// Whether the pixel is in one of the outermost rows or columns.
pub fn Point.is_on_rim(self, side: Int) -> Bool { min(@x, @y) == 0 or max(@x, @y) == side - 1 }

pub type Grid { pub readonly side: Side, rows: List<List<Ink>> }
  claim @rows.size == @side
  claim every row in @rows { row.size == @side }

pub fn Grid.blank(side: Side) -> Grid {
  claim result.side == side
  claim every point: Point { result.at(point) == clear }

  Grid { side, rows: List.filled(side, List.filled(side, clear)) }
}

// Everything beyond the edges counts as transparent.
pub fn Grid.at(self, point: Point) -> Ink {
  if point.is_within(@side) { @rows[point.y][point.x] } else { clear }
}

// Whether a pixel on the board has this ink. What's beyond the edges doesn't count.
pub spec fn is_drawn_in(grid: Grid, ink: Ink) -> Bool {
  any point: Point { point.is_within(grid.side) and grid.at(point) == ink }
}

// A stroke may run off the edge, so a point that's outside is ignored.
pub fn Grid.set(edit self, point: Point, ink: Ink) {
  claim @side == old @side
  claim every other: Point {
    @at(other) == if other == point and point.is_within(@side) { ink } else { (old self).at(other) }
  }

  if point.is_within(@side) { @rows[point.y][point.x] = ink }
}

pub fn Grid.has(self, ink: Ink) -> Bool {
  claim result or ink == clear or every point: Point { @at(point) != ink }

  @rows.any(row => row.has(ink))
}

pub fn Grid.count(self, ink: Ink) -> Int { @points().count(point => @at(point) == ink) }

pub fn Grid.replace(edit self, ink: Ink, replacement: Ink) {
  claim @side == old @side
  claim every point: Point {
    @at(point)
      == if point.is_within(@side) and (old self).at(point) == ink {
        replacement
      } else {
        (old self).at(point)
      }
  }

  @rows = @rows.map(row => row.map(it => if it == ink { replacement } else { it }))
}

// Every pixel, in reading order.
pub fn Grid.points(self) -> List<Point> {
  claim every point: Point { result.has(point) == point.is_within(@side) } by {
    prove if point.is_within(@side) { result.get(point.y * @side + point.x) == point }
  }

  List.filled_by(@side * @side, index => Point(index % @side, index / @side))
}

const letters = ".123456789abcdefghijklmnopqrstuvwxyz"

// A line for each row, with a letter for each pixel's ink.
pub fn Grid.drawing(self) -> List<Text> {
  @rows.map(row => row.map(ink => letters[ink]).utf8_lossy())
}

// The reverse of `drawing`. Whatever is missing or isn't an ink's letter is transparent.
pub fn Grid.drawn(side: Side, drawing: Str) -> Grid {
  var grid = Grid.blank(side)
  for y, line in drawing.lines() {
    for x, letter in line.bytes { grid.set(Point(x, y), u8(letter.to_digit(36) else 0)) }
  }

  grid
}
