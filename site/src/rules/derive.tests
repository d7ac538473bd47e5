import ./shapes
import ./sketches { Patch, patchwork, rows_of, sketch }

const starter = Palette.starter()

fn shrunk(large: Side, small: Side, rows: Str) -> Text {
  rows_of(derive(sketch(large, rows), small, starter))
}

test "an outline one pixel wide beats the interior that has most of each cell" {
  box = "444444444 " + "455555554 ".repeat(7) + "444444444"
  expect shrunk(9, 3, box) == "444 454 444"
}

test "a flat area gets the cells that it has the most of" {
  expect shrunk(9, 3, "222255555 ".repeat(9)) == "255 255 255"
  expect shrunk(9, 3, "222225555 ".repeat(9)) == "225 225 225"
}

test "a tie goes to the darker color, and to any color before none" {
  expect shrunk(6, 3, "111222 ".repeat(6)) == "112 112 112"
  expect shrunk(6, 3, "222111 ".repeat(6)) == "211 211 211"
  expect shrunk(6, 3, "...222 ".repeat(6)) == ".22 .22 .22"
}

test "the silhouette beats a bolder line just inside it" {
  expect shrunk(6, 3, "312222 ".repeat(6)) == "322 322 322"
}

test "a diagonal comes out with no doubled corners" {
  diagonal = ".1...... ..1..... ...1.... ....1... .....1.. ......1. .......1"
  expect shrunk(8, 4, diagonal) == "1... .1.. ..1. ...1"
}

test "a straight line is never lost or doubled, wherever it lies" {
  (row, side, ground) = (each(3..29), each(24, 16, 12), each(clear, 2))
  var large = Grid.blank(32)
  for point in large.points() {
    large.set(point, if point.y == row { 3 } else { ground })
  }

  small = derive(large, side, starter)
  line = small.points().filter(point => small.at(point) == 3)
  expect line.size == side and line.all(point => point.y == line[0].y)
  expect (line[0].y - row * side / 32).abs() <= 1
}

test "a line down the very middle isn't pushed to one side" {
  expect shrunk(12, 4, ".....11..... ".repeat(12)) == ".11. .11. .11. .11."
}

test "a mirrored icon stays mirrored" (patches: List<Patch>) {
  var large = patchwork(32, patches)
  for point in large.points() {
    if point.x < 16 { large.set(Point(31 - point.x, point.y), large.at(point)) }
  }

  for side in [24, 16, 12] {
    small = derive(large, side, starter)
    expect small.points().all(it => small.at(it) == small.at(Point(side - 1 - it.x, it.y)))
  }
}

test "an icon that was only enlarged comes back as it was" (patches: List<Patch>) {
  small = patchwork(16, patches)
  var large = Grid.blank(32)
  for point in large.points() { large.set(point, small.at(Point(point.x / 2, point.y / 2))) }

  expect derive(large, 16, starter) == small
}

type Margin = Int where 0 <= it <= 9

test "an outlined oval never leaks its filling" (near: (Margin, Margin), far: (Margin, Margin)) {
  var large = Grid.blank(32)
  for point in shapes.oval(Point(near.0, near.1), Point(31 - far.0, 31 - far.1)) {
    large.set(point, 1)
  }

  for point in shapes.region(large, Point(16, 16)) { large.set(point, 5) }

  for side in [24, 16, 12] {
    small = derive(large, side, starter)
    filling = small.points().filter(point => small.at(point) == 5)
    expect not filling.is_empty()
    expect filling.all(point => point.beside().all(other => small.at(other) != clear))
  }
}
