import ./grid { clear }

fn flood(side: Side, ink: Ink) -> Change {
  :paint(side, Grid.blank(side).points().map(point => Dab { point, ink }))
}

fn dot(side: Side, x: Int, y: Int, ink: Ink) -> Change {
  :paint(side, [Dab { point: Point(x, y), ink }])
}

expect Icon.blank("", 32).sides() == [32, 24, 16, 12]
expect Icon.blank("", 48).sides() == [48, 32, 24, 16]
expect Icon.blank("", 64).sides() == [64, 48, 32, 24, 16]

test "a retouch outlasts a repaint of the large version, until it's released" {
  ink: Ink = each(5, clear)
  var icon = Icon.blank("", 32)
  icon.apply(dot(16, 3, 4, ink))
  icon.apply(flood(32, 9))
  expect icon.version(16).at(Point(3, 4)) == ink
  expect icon.version(16).at(Point(4, 3)) == 9 and icon.version(24).at(Point(3, 4)) == 9

  icon.apply(:release(24, [Point(3, 4)]))
  expect icon.retouched(16) == [Point(3, 4)]
  icon.apply(:release(16, [Point(3, 4)]))
  expect icon.version(16).at(Point(3, 4)) == 9
}

test "a color can't be removed while any size uses it" {
  var icon = Icon.blank("", 32)
  icon.apply(dot(each(32, 12), 0, 0, 5))
  icon.apply(:remove_color(5))
  icon.apply(:remove_color(6))
  expect icon.palette.offers(5) and not icon.palette.offers(6)
}

test "paint is ignored if its color, its size or its pixel doesn't exist" {
  var icon = Icon.blank("", 32)
  icon.apply(each(dot(32, 0, 0, 13), dot(16, 0, 0, 13), dot(20, 0, 0, 1), dot(16, 16, 0, 1)))
  expect icon == Icon.blank("", 32)
}
