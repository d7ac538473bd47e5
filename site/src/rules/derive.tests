import random
import ./icon { Icon, large_sides, repaint }
import ./palette { Rgb }
import ./sketches {
  Patch, dot, filled, inset_box, is_mirrored, mirrored, mirrors, patchwork, rows_of, scribbles,
  sketch, speckles,
}

const starter = Palette.starter()

const dark: Ink = 1
const white: Ink = 2
const red: Ink = 5
const blue: Ink = 9

fn shrunk(large: Side, small: Side, rows: Str) -> Text {
  rows_of(derive(sketch(large, rows), small, starter))
}

// Which of the sizes that the page offers an original is drawn at.
type Original = Int where 0 <= it < 3

expect large_sides == [32, 48, 64]

fn smaller_sides(large: Grid) -> List<Side> { Icon.blank("", large.side).sides()[1..] }

fn shrink(large: Grid, side: Side) -> Grid {
  require large.points().all(point => starter.offers(large.at(point)))

  derive(large, side, starter)
}

fn every_size(large: Grid) -> List<Grid> { smaller_sides(large).map(side => shrink(large, side)) }

test "an outline one pixel wide beats the interior that has most of each cell" {
  box = "444444444 " + "455555554 ".repeat(7) + "444444444"
  expect shrunk(9, 3, box) == "444 454 444"
}

test "a flat area gets the cells that it has the most of" {
  expect shrunk(9, 3, "222255555 ".repeat(9)) == "255 255 255"
  expect shrunk(9, 3, "222225555 ".repeat(9)) == "225 225 225"
}

test "a tie goes to the darker color, and to any color before none" {
  expect shrunk(6, 3, "111222 ".repeat(6)) == "112 112 112"
  expect shrunk(6, 3, "222111 ".repeat(6)) == "211 211 211"
  expect shrunk(6, 3, "...222 ".repeat(6)) == ".22 .22 .22"
}

test "the silhouette beats a bolder line just inside it" {
  expect shrunk(6, 3, "312222 ".repeat(6)) == "322 322 322"
  expect shrunk(12, 3, "333122222222 ".repeat(12)) == "322 322 322"
}

test "a diagonal comes out with no doubled corners" {
  diagonal = ".1...... ..1..... ...1.... ....1... .....1.. ......1. .......1"
  expect shrunk(8, 4, diagonal) == "1... .1.. ..1. ...1"
}

test "an outline that touches the edge of a filled icon leaves no hole there" {
  var large = sketch(32, "{"2".repeat(32)} ".repeat(32))
  left = each(10, 0)
  for point in shapes.oval(Point(left, 0), Point(left + 2, 3)) { large.set(point, 1) }

  expect every_size(large).all(small => small.has(1) and not small.has(clear))
}

test "a smaller size of a filled icon has only the original's inks" (
  original: Original,
  seed: u32,
) {
  side = large_sides[original]
  for large in [filled(scribbles(side, seed)), filled(speckles(side, seed))] {
    inks = Set.of(large.points().map(point => large.at(point)))
    for small in every_size(large) {
      expect small.points().filter(point => not inks.has(small.at(point))) == []
    }
  }
}

test "a straight line is never lost or doubled, wherever it lies" {
  (large_side, is_upright) = (each(large_sides), each(false, true))
  ground = each(clear, white, dark)
  for place in 0..large_side {
    var large = Grid.blank(large_side)
    for point in large.points() {
      large.set(point, if across(point, is_upright) == place { 3 } else { ground })
    }

    for small in every_size(large) {
      line = small.points().filter(it => small.at(it) == 3).map(it => across(it, is_upright))
      expect line.size == small.side and line.all(it => it == line[0])
      expect (line[0] - place * small.side / large_side).abs() <= 1
    }
  }
}

fn across(point: Point, is_upright: Bool) -> Int {
  if is_upright { point.x } else { point.y }
}

test "a line down the very middle isn't pushed to one side" {
  expect shrunk(12, 4, ".....11..... ".repeat(12)) == ".11. .11. .11. .11."
}

fn expect_symmetry_kept(drawing: Grid) {
  for axes in mirrors {
    for small in every_size(mirrored(drawing, axes)) { expect is_mirrored(small, axes) }
  }
}

test "a mirrored icon stays mirrored" (original: Original, patches: List<Patch>) {
  expect_symmetry_kept(patchwork(large_sides[original], patches))
}

test "so does one that's full of thin lines and corners" (original: Original, seed: u32) {
  expect_symmetry_kept(scribbles(large_sides[original], seed))
  expect_symmetry_kept(speckles(large_sides[original], seed))
}

test "an icon that was only enlarged comes back as it was" (
  original: Original,
  patches: List<Patch>,
) {
  var large = Grid.blank(large_sides[original])
  for side in smaller_sides(large).filter(it => large.side % it == 0) {
    (small, factor) = (patchwork(side, patches), large.side / side)
    for point in large.points() {
      large.set(point, small.at(Point(point.x / factor, point.y / factor)))
    }

    expect derive(large, side, starter) == small
  }
}

type Margin = Int where 0 <= it < 20

test "an outlined oval or box never leaks its filling" (original: Original, margins: [Margin; 4]) {
  side = large_sides[original]

  // The shape spans at least three eighths of the icon, so that every size has room for a filling.
  [left, top, right, bottom] = margins.map(it => it % (side * 5 / 16)) else panic("four margins")
  (from, to) = (Point(left, top), Point(side - 1 - right, side - 1 - bottom))
  expect_closed(side, shapes.oval(from, to), clear, dark, red)
  expect_closed(side, shapes.box(from, to), clear, dark, red)
}

fn paint(edit grid: Grid, points: [Point], ink: Ink) {
  for point in points { grid.set(point, ink) }
}

fn middle_of(points: [Point]) -> Point {
  Point(points.sum(it => it.x) / points.size, points.sum(it => it.y) / points.size)
}

// A board with one closed shape on it.
fn outlined(side: Side, outline: [Point], ground: Ink, line: Ink, filling: Ink) -> Grid {
  var grid = Grid.blank(side)
  paint(edit grid, grid.points(), ground)
  paint(edit grid, outline, line)
  paint(edit grid, shapes.region(grid, middle_of(outline)), filling)
  grid
}

fn expect_frame(large: Grid, side: Side, rim: Ink, rest: Ink) {
  frame = outlined(side, inset_box(side, 0), clear, rim, rest)
  expect rows_of(shrink(large, side)) == rows_of(frame)
}

test "a dark box one pixel inside a white board becomes the rim" {
  expect_frame(outlined(32, inset_box(32, 1), white, dark, white), each(16, 12), dark, white)
}

test "so does one that's three pixels in, around another color" {
  expect_frame(outlined(64, inset_box(64, 3), white, dark, red), 16, dark, red)
}

test "and so does a light box with the background on both sides" {
  expect_frame(outlined(48, inset_box(48, 1), blue, white, blue), 16, white, blue)
}

test "a dark circle that touches the edges of a white board holds its filling in" {
  expect_closed(32, shapes.oval(Point(0, 0), Point(31, 31)), white, dark, red)
}

test "a dark outline along the board's edge beats a highlight between it and the filling" {
  var large = outlined(32, inset_box(32, 0), clear, dark, blue)
  paint(edit large, shapes.trail([Point(30, 1), Point(1, 1), Point(1, 30)]), white)
  expect_frame(large, 16, dark, blue)
}

type StarterColor = u8 where 1 <= it <= 12

expect starter.colors.size == 12

fn is_darker(ink: Ink, other: Ink) -> Bool { starter.darkness(ink) > starter.darkness(other) }

// At every size, the outline has no leaks, and encloses the shape's middle and nothing but filling.
fn expect_closed(side: Side, outline: [Point], ground: Ink, line: Ink, filling: Ink) {
  (large, middle) = (outlined(side, outline, ground, line, filling), middle_of(outline))
  for small in every_size(large) {
    inside = inside_of(small, line)
    expect (small.side, leaks(large, small, ground, line, 0)) == (small.side, [])
    expect (small.side, inside.filter(it => small.at(it) != filling)) == (small.side, [])
    expect inside.has(Point(middle.x * small.side / side, middle.y * small.side / side))
  }
}

// The first and last of at least half the board's rows or columns, often with a narrow margin.
fn draw_extent(side: Side, edit dice: random.Rng) -> (Int, Int) {
  near = dice.below(if dice.chance(0.7) { 5 } else { side / 2 + 1 })
  far = dice.below(side / 2 + 1 - near)
  if dice.chance(0.5) { (near, side - 1 - far) } else { (far, side - 1 - near) }
}

test "on a background, an outline stays closed if it's darker or has that on both sides" (
  original: Original,
  ground: StarterColor,
  seed: u32,
) {
  side = large_sides[original]
  var dice = random.new(seed)
  for line in starter.colors.keys().filter(it => it != ground) {
    fillings = starter.colors.keys().filter(it => {
      if is_darker(line, ground) { it != line } else { it == ground }
    })

    filling = fillings[dice.below(fillings.size)]
    (left, right) = draw_extent(side, edit dice)
    (top, bottom) = draw_extent(side, edit dice)
    (from, to) = (Point(left, top), Point(right, bottom))
    for outline in [shapes.oval(from, to), shapes.box(from, to)] {
      if board_corners(side).any(corner => outline.has(corner)) { continue }
      expect_closed(side, outline, ground, line, filling)
    }
  }
}

fn board_corners(side: Side) -> List<Point> {
  [Point(0, 0), Point(side - 1, 0), Point(0, side - 1), Point(side - 1, side - 1)]
}

test "filling the background changes no thin frame, whatever its margin, width or crossbars" {
  (side, has_bars) = (each(large_sides), each(false, true))
  for margin in 1..=4 {
    var drawing = Grid.blank(side)
    for width in 1..=3 {
      paint(edit drawing, inset_box(side, margin + width - 1), red)
      if has_bars {
        (at, last) = (12 + width, side - 1 - margin)
        paint(edit drawing, shapes.line(Point(at, margin), Point(at, last)), red)
        paint(edit drawing, shapes.line(Point(margin, at), Point(last, at)), red)
      }

      for small in smaller_sides(drawing).filter(it => width * it < side) {
        for ground in [white, dark] {
          expect rows_of(shrink(filled(drawing, ground), small))
            == rows_of(filled(shrink(drawing, small), ground))
        }
      }
    }
  }
}

test "an outline along the edge beats any lighter highlight between it and another color" (
  original: Original,
  line: StarterColor,
  filling: StarterColor,
  length: Margin,
) {
  side = large_sides[original]
  if filling == line { return }
  for highlight in starter.colors.keys().filter(it => is_darker(line, it)) {
    var large = outlined(side, inset_box(side, 0), clear, line, filling)
    for width in 1..=2 {
      paint(edit large, shapes.block(Point(1, 1), Point(1 + length, width)), highlight)
      paint(edit large, shapes.block(Point(1, 1), Point(width, side - 2)), highlight)
      for small in every_size(large) {
        expect inset_box(small.side, 0).filter(point => small.at(point) != line) == []
      }
    }
  }
}

test "there's no background if one corner has another swatch, even one that looks the same" {
  var made = Icon.blank("", 32)
  made.apply(repaint(outlined(32, inset_box(32, 1), white, dark, white)))
  made.apply(:set_color(13, Rgb { red: 255, green: 255, blue: 255 }))
  corner = each(board_corners(32))
  made.apply(dot(32, corner.x, corner.y, each(13, red, clear)))
  expect not made.version(16).has(dark)
}

test "a margin gives way to the frame, and not to a bolder highlight inside it" {
  var large = outlined(64, inset_box(64, 1), red, blue, dark)
  paint(edit large, inset_box(64, 2), white)
  expect_frame(large, 16, blue, dark)
}

test "a circle has its doubled corners thinned on a background, just as it does without one" {
  circle = shapes.oval(Point(0, 0), Point(31, 31))
  expect every_size(outlined(32, circle, white, dark, red))
    == every_size(outlined(32, circle, clear, dark, red)).map(small => filled(small, white))
}

type Figure = triangle | box | oval

// A figure's middle line, which keeps this far from the board's edges.
fn draw_spine(figure: Figure, side: Side, margin: Int, edit dice: random.Rng) -> List<Point> {
  room = side - 2 * margin
  stops = List.filled_by(3, _ => Point(margin + dice.below(room), margin + dice.below(room)))
  match figure {
    :triangle => shapes.trail(stops + [stops[0]])
    :box => shapes.box(stops[0], stops[1])
    :oval => shapes.oval(stops[0], stops[1])
  }
}

fn widened(spine: [Point], width: Int) -> List<Point> {
  (before, after) = ((width - 1) / 2, width / 2)
  spine.flat_map(it => shapes.block(it.moved(-before, -before), it.moved(after, after)))
}

// What can be reached from the rim, or from this far inside it, without crossing the line.
fn outside_of(grid: Grid, line: Ink, margin: Int) -> Set<Point> {
  var reached = Set<Point>(), waiting = inset_box(grid.side, margin)
  while waiting.pop() is some(point) {
    if not point.is_within(grid.side) or grid.at(point) == line or reached.has(point) { continue }
    reached.add(point)
    waiting.extend(point.beside())
  }

  reached
}

// What the line encloses.
fn inside_of(grid: Grid, line: Ink) -> List<Point> {
  outside = outside_of(grid, line, 0)
  grid.points().filter(it => grid.at(it) != line and not outside.has(it))
}

// The small pixels that can be reached from outside, though they aren't the ground or lie wholly
// within the outline.
fn leaks(large: Grid, small: Grid, ground: Ink, line: Ink, margin: Int) -> List<Point> {
  outside = outside_of(large, line, margin)
  scale = Scale { large: large.side, small: small.side }
  outside_of(small, line, margin).keys().filter(cell => {
    small.at(cell) != ground
      or scale.points_under(cell).all(it => large.at(it) != line and not outside.has(it))
  })
}

fn draw_lighter(than: Ink, edit dice: random.Rng) -> Ink {
  lighter = starter.colors.keys().filter(it => is_darker(than, it))
  lighter[dice.below(lighter.size)]
}

// A panel is a flat area that isn't the background. This one has a frame in the outline's color.
type Setting = transparent | background | panel

test "neither a filling nor a highlight opens an outline that's darker than all beside it" (
  original: Original,
  line: StarterColor,
  seed: u32,
) {
  set_time_limit(120s)
  if line == white { return }
  side = large_sides[original]
  var dice = random.new(seed)
  for setting in Setting.all {
    ground = if setting == :transparent { clear } else { draw_lighter(line, edit dice) }
    margin = if setting == :panel { side / 4 + 2 } else { 0 }
    for figure in Figure.all {
      var large = filled(Grid.blank(side), ground)
      paint(
        edit large,
        widened(draw_spine(figure, side, margin, edit dice), 1 + dice.below(4)),
        line,
      )
      if setting == :background and background_of(large) != ground { continue }

      inside = inside_of(large, line)
      if dice.chance(0.8) { paint(edit large, inside, draw_lighter(line, edit dice)) }

      // The highlight runs along the outline's inner edge, down to a row that may be off the board.
      (highlight, end) = (draw_lighter(line, edit dice), dice.below(3 * side) - side)
      edge =
        inside.filter(point => point.y < end and point.beside().any(it => large.at(it) == line))
      is_inside = Set.of(inside)
      paint(edit large, widened(edge, 1 + dice.below(2)).filter(it => is_inside.has(it)), highlight)

      if setting == :panel { paint(edit large, inset_box(side, 0), line) }
      for small in every_size(large) {
        found = leaks(large, small, ground, line, if setting == :panel { 1 } else { 0 })
        expect (setting, figure, small.side, found) == (setting, figure, small.side, [])
      }
    }
  }
}

test "on a plain ground, a straight line shows all along it, whatever its width and place" {
  set_time_limit(120s)
  (side, ground, width) = (each(large_sides), each(clear, white, dark), each(2..=5))
  for first in 0..=side - width {
    is_upright = first % 3 == 0
    var large = filled(Grid.blank(side), ground)
    band = large.points().filter(it => first <= across(it, is_upright) < first + width)
    paint(edit large, band, red)
    for small in every_size(large) {
      shown = small.points().filter(it => small.at(it) == red)
      places = Set.of(shown.map(it => across(it, is_upright)))
      expect 1 <= places.size <= width * small.side / side + 2
      expect shown.size == places.size * small.side
    }
  }
}

test "on a plain background, an outline of any color and width stays closed" (
  original: Original,
  ground: StarterColor,
  seed: u32,
) {
  set_time_limit(120s)
  side = large_sides[original]
  var dice = random.new(seed)
  for width in 1..=4 {
    lines = starter.colors.keys().filter(it => it != ground)
    line = lines[dice.below(lines.size)]
    for figure in Figure.all {
      var large = filled(Grid.blank(side), ground)
      spine = draw_spine(figure, side, side / 8 + 2, edit dice)
      paint(edit large, widened(spine, width), line)
      for small in every_size(large) {
        found = leaks(large, small, ground, line, 0)
        expect (figure, small.side, found) == (figure, small.side, [])
        expect small.has(line) or is_dot(spine, side, small.side)
      }
    }
  }
}

// Whether the points all lie within two small pixels of each other.
fn is_dot(points: [Point], large: Side, small: Side) -> Bool {
  points.all(a => points.all(b => max(a.x - b.x, a.y - b.y) * small < 2 * large))
}

test "on a plain background, a slanted line of any color and width stays in one piece" (
  original: Original,
  ground: StarterColor,
  line: StarterColor,
  seed: u32,
) {
  set_time_limit(120s)
  if line == ground { return }
  side = large_sides[original]
  var dice = random.new(seed)
  for width in 1..=4 {
    // It runs from the top edge to the bottom one, so a break would let the two sides meet.
    (top, bottom) = (8 + dice.below(side - 16), 8 + dice.below(side - 16))
    var large = filled(Grid.blank(side), ground)
    paint(edit large, widened(shapes.line(Point(top, 0), Point(bottom, side - 1)), width), line)
    for small in every_size(large) {
      expect not shapes.region(small, Point(0, 0)).has(Point(small.side - 1, 0))
    }
  }
}

test "a light outline that's one small pixel wide shows around a filling too" {
  var large = filled(Grid.blank(32), blue)
  paint(edit large, shapes.block(Point(5, 5), Point(26, 26)), white)
  filling = each(red, dark)
  paint(edit large, shapes.block(Point(7, 7), Point(24, 24)), filling)
  expect rows_of(shrink(large, 16)) == rows_of(outlined(16, inset_box(16, 3), blue, white, filling))
}

test "the background inside a light triangle's tip doesn't break through it" {
  var large = filled(Grid.blank(64), blue)
  spine = shapes.trail([Point(34, 14), Point(49, 20), Point(41, 27), Point(34, 14)])
  paint(edit large, widened(spine, 2), white)
  expect leaks(large, shrink(large, 32), blue, white, 0) == []
}
