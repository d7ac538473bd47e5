import ./corners
import ./grid { Side }
import ./sketches { Place, rows_of, sketch }

fn shown(side: Side, points: [Point]) -> Text {
  var grid = Grid.blank(side)
  for point in points { grid.set(point, 1) }

  rows_of(grid)
}

fn is_joined(points: [Point]) -> Bool {
  for index in 1..points.size {
    (a, b) = (points[index - 1], points[index])
    if a != b and not a.around().has(b) { return false }
  }

  true
}

expect shown(4, line(Point(3, 1), Point(0, 0))) == "11.. ..11 .... ...."
expect shown(4, box(Point(3, 0), Point(0, 2))) == "1111 1..1 1111 ...."
expect shown(5, oval(Point(0, 0), Point(4, 4))) == ".111. 1...1 1...1 1...1 .111."
expect oval(Point(2, 2), Point(2, 2)) == [Point(2, 2)]
expect oval(Point(0, 0), Point(29, 1)).size == 60
expect shown(3, region(sketch(3, "..2 .2. 2.."), Point(0, 0))) == "11. 1.. ..."

test "a trail has no gaps and keeps its ends, with or without elbows" (
  stops: List<(Place, Place)>,
) {
  points = stops.map(((x, y)) => Point(x, y))
  joined = each(trail(points), without_elbows(trail(points)))
  expect is_joined(joined) and joined.first() == points.first() and joined.last() == points.last()
}

test "a line is one pixel thick, and stays within a pixel of the true one" (
  from: (Place, Place),
  to: (Place, Place),
) {
  (across, down) = (to.0 - from.0, to.1 - from.1)
  length = max(across.abs(), down.abs())
  points = line(Point(from.0, from.1), Point(to.0, to.1))
  expect points.size == length + 1
  expect points.all(it => ((it.x - from.0) * down - (it.y - from.1) * across).abs() <= length)
}

test "a staircase loses its elbows, and a right angle keeps its corner" {
  stairs = [(0, 0), (1, 0), (1, 1), (2, 1), (2, 2), (3, 2), (3, 3)].map(((x, y)) => Point(x, y))
  expect shown(4, without_elbows(stairs)) == "1... .1.. ..1. ...1"
  expect shown(3, without_elbows(trail([Point(0, 0), Point(2, 0), Point(2, 2)]))) == "111 ..1 ..1"
}

test "an oval holds a fill in, and has no doubled corners" {
  for corner in block(Point(3, 3), Point(20, 20)) {
    var grid = Grid.blank(22)
    for point in oval(Point(1, 1), corner) { grid.set(point, 1) }

    expect not region(grid, Point(0, 0)).has(Point((corner.x + 1) / 2, (corner.y + 1) / 2))
    expect grid.points().all(point => corners.ink_behind(grid, point) is none)
  }
}
