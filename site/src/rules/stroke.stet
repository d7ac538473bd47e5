// Turns a gesture with one of the tools into a change to the icon.
import ./grid { Grid, Ink, Point, Side, clear }
import ./icon { Change, Dab }
import ./shapes

pub type Tool = brush | eraser | fill | line | box | oval | move | picker | release

pub type Width = Int where 1 <= it <= 3

pub data Mirror { left_right: Bool = false, top_bottom: Bool = false }

// The points, followed by their reflections.
fn Mirror.reflect(self, points: [Point], side: Side) -> List<Point> {
  var all = points.list()
  if @left_right { all += all.map(point => Point(side - 1 - point.x, point.y)) }
  if @top_bottom { all += all.map(point => Point(point.x, side - 1 - point.y)) }
  all
}

// What the designer has in her hand.
pub data Pen { tool: Tool = :brush, ink: Ink = 1, width: Width = 1, mirror: Mirror = Mirror {} }

// The pen that the right button holds. A tool that doesn't use ink gives way to the eraser.
pub fn Pen.erasing(self) -> Pen {
  Pen {
    ..self,
    tool: if @tool is :move | :picker | :release { :eraser } else { @tool },
    ink: clear,
  }
}

// Whichever tool is chosen, the right button only makes pixels transparent.
pub proof fn erasing_clears(stroke: Stroke, pen: Pen, grid: Grid) {
  require stroke.pen == pen.erasing()

  claim stroke.pen.tool != :picker
  claim if stroke.change(grid) returns change {
    change is :paint(_, dabs) and dabs.all(dab => dab.ink == clear)
  }
}

// The pixels that the pen touches when it's at one point.
pub fn Pen.footprint(self, point: Point, side: Side) -> List<Point> {
  match @tool {
    :move | :picker => [point]
    :fill => @mirror.reflect([point], side)
    else => @mirror.reflect(@tip(point), side)
  }
}

fn Pen.tip(self, point: Point) -> List<Point> {
  corner = point.moved(-(@width - 1) / 2, -(@width - 1) / 2)
  shapes.block(corner, corner.moved(@width - 1, @width - 1))
}

// A gesture, with each pixel that the pointer was seen in.
pub data Stroke { pen: Pen, start: Point, later: List<Point> = [] }

pub fn Stroke.end(self) -> Point { @later.last() else @start }

// Whether a dab has the ink that the tool should leave there.
spec fn is_meant(dab: Dab, stroke: Stroke, grid: Grid) -> Bool {
  (from, to) = (stroke.start, stroke.later.last() else stroke.start)
  match stroke.pen.tool {
    :brush | :fill | :line | :box | :oval => dab.ink == stroke.pen.ink
    :eraser => dab.ink == clear
    :move => dab.ink == grid.at(dab.point.moved(from.x - to.x, from.y - to.y))
    :picker | :release => false
  }
}

spec fn is_aimed_at(change: Change, point: Point) -> Bool {
  match change {
    :paint(_, dabs) => dabs.any(dab => dab.point == point)
    :release(_, points) => points.has(point)
    else => false
  }
}

// What the stroke does to the version that it's drawn on. The picker changes nothing.
pub fn Stroke.change(self, grid: Grid) -> Change {
  // A stroke keeps to its own size, and only the Release tool releases.
  claim match result {
    :paint(side, _) => side == grid.side and @pen.tool != :release
    :release(side, _) => side == grid.side and @pen.tool == :release
    else => false
  }

  claim if result is :paint(_, dabs) {
    every dab in dabs { is_meant(dab, self, grid) }
  }

  // It's aimed at each pixel of the board that the tool touched, and at no other.
  claim every point: Point {
    is_aimed_at(result, point) == (point.is_within(grid.side) and @touched(grid).has(point))
  }

  touched = Set.of(@touched(grid))
  points = grid.points().filter(point => touched.has(point))
  match @pen.tool {
    :release => :release(grid.side, points)
    :move => {
      (left, up) = (@start.x - @end().x, @start.y - @end().y)
      :paint(grid.side, points.map(point => Dab { point, ink: grid.at(point.moved(left, up)) }))
    }
    :eraser => :paint(grid.side, points.map(point => Dab { point, ink: clear }))
    else => :paint(grid.side, points.map(point => Dab { point, ink: @pen.ink }))
  }
}

fn Stroke.touched(self, grid: Grid) -> List<Point> {
  spine = match @pen.tool {
    :picker => return []
    :move => return grid.points()
    :fill => return @pen.footprint(@start, grid.side).flat_map(it => shapes.region(grid, it))
    :brush if @pen.width == 1 and @pen.ink != clear =>
      shapes.without_elbows(shapes.trail([@start] + @later))
    :brush | :eraser | :release => shapes.trail([@start] + @later)
    :line => shapes.line(@start, @end())
    :box => shapes.box(@start, @end())
    :oval => shapes.oval(@start, @end())
  }

  spine.flat_map(point => @pen.footprint(point, grid.side))
}
