import ./sketches { Patch, patchwork, sketch }

expect cover(Grid.blank(16)) == []
expect cover(sketch(4, ".... .222 .222")) == [Rect { x: 1, y: 1, width: 3, height: 2, ink: 2 }]

test "a comb takes one rectangle for its back and one for each tooth, whichever way it points" {
  comb = each("11111 1.1.1 1.1.1", "111 1.. 111 1.. 111")
  expect cover(sketch(5, comb)).size == 4
}

test "painting the rectangles gives back the grid, with no pixel painted twice" (
  patches: List<Patch>,
) {
  grid = patchwork(32, patches)
  var painted = Grid.blank(32)
  for rect in cover(grid) {
    expect rect.ink != clear and rect.width > 0 and rect.height > 0
    for y in rect.y..rect.y + rect.height {
      for x in rect.x..rect.x + rect.width {
        expect Point(x, y).is_within(32) and painted.at(Point(x, y)) == clear
        painted.set(Point(x, y), rect.ink)
      }
    }
  }

  expect painted == grid
}
