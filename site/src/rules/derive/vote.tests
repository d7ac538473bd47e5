import ../icon { large_sides }

test "an outline one pixel wide beats the interior that has most of each cell" {
  box = "444444444 " + "455555554 ".repeat(7) + "444444444"
  expect shrunk(9, 3, box) == "444 454 444"
}

test "a flat area gets the cells that it has the most of" {
  expect shrunk(9, 3, "222255555 ".repeat(9)) == "255 255 255"
  expect shrunk(9, 3, "222225555 ".repeat(9)) == "225 225 225"
}

test "a tie goes to the darker color, and to any color before none" {
  expect shrunk(6, 3, "111222 ".repeat(6)) == "112 112 112"
  expect shrunk(6, 3, "222111 ".repeat(6)) == "211 211 211"
  expect shrunk(6, 3, "...222 ".repeat(6)) == ".22 .22 .22"
}

test "the silhouette beats a bolder line just inside it" {
  expect shrunk(6, 3, "312222 ".repeat(6)) == "322 322 322"
  expect shrunk(12, 3, "333122222222 ".repeat(12)) == "322 322 322"
}

test "a straight line is never lost or doubled, wherever it lies" {
  (large_side, is_upright) = (each(large_sides), each(false, true))
  ground = each(clear, white, dark)
  for place in 0..large_side {
    var large = Grid.blank(large_side)
    for point in large.points() {
      large.set(point, if across(point, is_upright) == place { 3 } else { ground })
    }

    for small in every_size(large) {
      line = small.points().filter(it => small.at(it) == 3).map(it => across(it, is_upright))
      expect line.size == small.side and line.all(it => it == line[0])
      expect (line[0] - place * small.side / large_side).abs() <= 1
    }
  }
}

test "a line down the very middle isn't pushed to one side" {
  expect shrunk(12, 4, ".....11..... ".repeat(12)) == ".11. .11. .11. .11."
}

test "an outlined oval or box never leaks its filling" (original: Original, margins: [Margin; 4]) {
  side = large_sides[original]

  // The shape spans at least three eighths of the icon, so that every size has room for a filling.
  [left, top, right, bottom] = margins.map(it => it % (side * 5 / 16)) else panic("four margins")
  (from, to) = (Point(left, top), Point(side - 1 - right, side - 1 - bottom))
  expect_closed(side, shapes.oval(from, to), clear, dark, red)
  expect_closed(side, shapes.box(from, to), clear, dark, red)
}
