// The rules that hold of a whole derived icon, after the helpers that the parts' tests share.
import ./icon { Icon, large_sides }
import ./sketches {
  Patch, filled, inset_box, is_mirrored, mirrored, mirrors, patchwork, rows_of, scribbles, sketch,
  speckles,
}

const starter = Palette.starter()

const dark: Ink = 1
const white: Ink = 2
const red: Ink = 5
const blue: Ink = 9

fn shrunk(large: Side, small: Side, rows: Str) -> Text {
  rows_of(derive(sketch(large, rows), small, starter))
}

// Which of the sizes that the page offers an original is drawn at.
type Original = Int where 0 <= it < 3

expect large_sides == [32, 48, 64]

fn smaller_sides(large: Grid) -> List<Side> { Icon.blank("", large.side).sides()[1..] }

fn shrink(large: Grid, side: Side) -> Grid {
  require large.points().all(point => starter.offers(large.at(point)))

  derive(large, side, starter)
}

fn every_size(large: Grid) -> List<Grid> { smaller_sides(large).map(side => shrink(large, side)) }

fn across(point: Point, is_upright: Bool) -> Int {
  if is_upright { point.x } else { point.y }
}

type Margin = Int where 0 <= it < 20

fn paint(edit grid: Grid, points: [Point], ink: Ink) {
  for point in points { grid.set(point, ink) }
}

fn middle_of(points: [Point]) -> Point {
  Point(points.sum(it => it.x) / points.size, points.sum(it => it.y) / points.size)
}

// A board with one closed shape on it.
fn outlined(side: Side, outline: [Point], ground: Ink, line: Ink, filling: Ink) -> Grid {
  var grid = Grid.blank(side)
  paint(edit grid, grid.points(), ground)
  paint(edit grid, outline, line)
  paint(edit grid, shapes.region(grid, middle_of(outline)), filling)
  grid
}

type StarterColor = u8 where 1 <= it <= 12

expect starter.colors.size == 12

fn is_darker(ink: Ink, other: Ink) -> Bool { starter.darkness(ink) > starter.darkness(other) }

// Paints in the line's ink all that can be reached from the rim, or from this far inside it,
// without crossing the line. What's left is what the line encloses.
fn flooded(grid: Grid, line: Ink, margin: Int) -> Grid {
  var wet = copy grid, waiting = inset_box(grid.side, margin)
  while waiting.pop() is some(point) {
    if not point.is_within(grid.side) or wet.at(point) == line { continue }
    wet.set(point, line)
    waiting.extend(point.beside())
  }

  wet
}

fn inside_of(grid: Grid, line: Ink) -> List<Point> {
  wet = flooded(grid, line, 0)
  grid.points().filter(it => wet.at(it) != line)
}

// The small pixels that can be reached from outside, though they aren't the ground or lie wholly
// within the outline.
fn leaks(large: Grid, small: Grid, ground: Ink, line: Ink, margin: Int) -> List<Point> {
  (wet_large, wet_small) = (flooded(large, line, margin), flooded(small, line, margin))
  scale = Scale { large: large.side, small: small.side }
  reached = small.points().filter(cell => wet_small.at(cell) != small.at(cell))
  reached.filter(cell => {
    small.at(cell) != ground or scale.points_under(cell).all(it => wet_large.at(it) != line)
  })
}

// At every size, the outline has no leaks, and encloses the shape's middle and nothing but filling.
fn expect_closed(side: Side, outline: [Point], ground: Ink, line: Ink, filling: Ink) {
  (large, middle) = (outlined(side, outline, ground, line, filling), middle_of(outline))
  for small in every_size(large) {
    inside = inside_of(small, line)
    expect (small.side, leaks(large, small, ground, line, 0)) == (small.side, [])
    expect (small.side, inside.filter(it => small.at(it) != filling)) == (small.side, [])
    expect inside.has(Point(middle.x * small.side / side, middle.y * small.side / side))
  }
}

test "a gap in an outline is found as a leak" {
  large = outlined(32, inset_box(32, 4), white, dark, red)
  var small = shrink(large, 16)
  expect leaks(large, small, white, dark, 0) == []
  small.set(Point(2, 8), white)
  expect leaks(large, small, white, dark, 0).size == 100
}

test "an outline that touches the edge of a filled icon leaves no hole there" {
  var large = sketch(32, "{"2".repeat(32)} ".repeat(32))
  left = each(10, 0)
  for point in shapes.oval(Point(left, 0), Point(left + 2, 3)) { large.set(point, 1) }

  expect every_size(large).all(small => small.has(1) and not small.has(clear))
}

test "a smaller size of a filled icon has only the original's inks" (
  original: Original,
  seed: u32,
) {
  side = large_sides[original]
  for large in [filled(scribbles(side, seed)), filled(speckles(side, seed))] {
    inks = Set.of(large.points().map(point => large.at(point)))
    for small in every_size(large) {
      expect small.points().filter(point => not inks.has(small.at(point))) == []
    }
  }
}

fn expect_symmetry_kept(drawing: Grid) {
  for axes in mirrors {
    for small in every_size(mirrored(drawing, axes)) { expect is_mirrored(small, axes) }
  }
}

test "a mirrored icon stays mirrored" (original: Original, patches: List<Patch>) {
  expect_symmetry_kept(patchwork(large_sides[original], patches))
}

test "a mirrored icon that's full of thin lines and corners stays mirrored" (
  original: Original,
  seed: u32,
) {
  expect_symmetry_kept(scribbles(large_sides[original], seed))
  expect_symmetry_kept(speckles(large_sides[original], seed))
}

test "an icon that was only enlarged comes back as it was" (
  original: Original,
  patches: List<Patch>,
) {
  var large = Grid.blank(large_sides[original])
  for side in smaller_sides(large).filter(it => large.side % it == 0) {
    (small, factor) = (patchwork(side, patches), large.side / side)
    for point in large.points() {
      large.set(point, small.at(Point(point.x / factor, point.y / factor)))
    }

    expect derive(large, side, starter) == small
  }
}

test "a diagonal comes out with no doubled corners" {
  diagonal = ".1...... ..1..... ...1.... ....1... .....1.. ......1. .......1"
  expect shrunk(8, 4, diagonal) == "1... .1.. ..1. ...1"
}

test "a circle has its doubled corners thinned on a background, just as it does without one" {
  circle = shapes.oval(Point(0, 0), Point(31, 31))
  expect every_size(outlined(32, circle, white, dark, red))
    == every_size(outlined(32, circle, clear, dark, red)).map(small => filled(small, white))
}
