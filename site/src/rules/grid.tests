test "a drawing is read by columns and rows" {
  grid = Grid.drawn(3, ".1.\n..c")
  expect grid.points().map(point => grid.at(point)) == [0, 1, 0, 0, 0, 12, 0, 0, 0]
}

test "nothing can be painted beyond the edges" {
  var grid = Grid.blank(3)
  outside = each(Point(-1, 0), Point(3, 0), Point(0, -1), Point(0, 3))
  grid.set(outside, 1)
  expect grid == Grid.blank(3) and grid.at(outside) == clear
}
