import random
import ../icon { large_sides }
import ../sketches { filled, inset_box, rows_of, sketch }

// A row of the small icon after the vote, and after each of the two rules for gaps.
fn stages(large: Grid, side: Side) -> List<Text> {
  require large.points().all(point => starter.offers(large.at(point)))

  var draft = Draft(large, side, starter)
  draft.vote()
  voted = draft.small.drawing()[1]
  draft.close_gaps(Draft.displaces_no_outline)
  closed = draft.small.drawing()[1]
  draft.close_gaps(Draft.is_darker_than_both)
  [voted, closed, draft.small.drawing()[1]]
}

// Those of a mirrored icon of upright bands. Each row is given as its left half.
fn stages_of_bands(half: Str, cell_width: Int) -> Text {
  side = 2 * half.size
  large = sketch(side, "{half}{half.bytes.reversed().utf8_lossy()} ".repeat(side))
  stages(large, side / cell_width).map(row => row.first_bytes(row.size / 2)).join(" ")
}

// These are the pictures in gaps.stet. Ink 1 is the darkest, and 2 is the lightest.
test stages_of_bands {
  "9992255555", 2               => "99555 99255 99255"
  "92299999", 2                 => "9999 9299 9299"
  "92255555", 2                 => "9555 9555 9555"
  "999992223555555", 3          => "99355 99255 99255"
  "999992221555555", 3          => "99155 99155 99155"
  "555555777777771112333333", 3 => "55777233 55777233 55777133"
  "91123333", 2                 => "9233 9233 9133"
}

// A line of any color.

type Figure = triangle | box | oval

// A figure's middle line, which keeps this far from the board's edges.
fn draw_spine(figure: Figure, side: Side, margin: Int, edit dice: random.Rng) -> List<Point> {
  room = side - 2 * margin
  stops = List.filled_by(3, _ => Point(margin + dice.below(room), margin + dice.below(room)))
  match figure {
    :triangle => shapes.trail(stops + [stops[0]])
    :box => shapes.box(stops[0], stops[1])
    :oval => shapes.oval(stops[0], stops[1])
  }
}

fn widened(spine: [Point], width: Int) -> List<Point> {
  (before, after) = ((width - 1) / 2, width / 2)
  spine.flat_map(it => shapes.block(it.moved(-before, -before), it.moved(after, after)))
}

test "on a plain ground, a straight line shows all along it, whatever its width and place" {
  set_time_limit(120s)
  (side, ground, width) = (each(large_sides), each(clear, white, dark), each(2..=5))
  for first in 0..=side - width {
    is_upright = first % 3 == 0
    var large = filled(Grid.blank(side), ground)
    band = large.points().filter(it => first <= across(it, is_upright) < first + width)
    paint(edit large, band, red)
    for small in every_size(large) {
      shown = small.points().filter(it => small.at(it) == red)
      places = Set.of(shown.map(it => across(it, is_upright)))
      expect 1 <= places.size <= width * small.side / side + 2
      expect shown.size == places.size * small.side
    }
  }
}

test "on a plain background, an outline of any color and width stays closed" (
  original: Original,
  ground: StarterColor,
  seed: u32,
) {
  set_time_limit(120s)
  side = large_sides[original]
  var dice = random.new(seed)
  for width in 1..=4 {
    lines = starter.colors.keys().filter(it => it != ground)
    line = lines[dice.below(lines.size)]
    for figure in Figure.all {
      var large = filled(Grid.blank(side), ground)
      spine = draw_spine(figure, side, side / 8 + 2, edit dice)
      paint(edit large, widened(spine, width), line)
      for small in every_size(large) {
        found = leaks(large, small, ground, line, 0)
        expect (figure, small.side, found) == (figure, small.side, [])
        expect small.has(line) or is_dot(spine, side, small.side)
      }
    }
  }
}

// Whether the points all lie within two small pixels of each other.
fn is_dot(points: [Point], large: Side, small: Side) -> Bool {
  points.all(a => points.all(b => max(a.x - b.x, a.y - b.y) * small < 2 * large))
}

test "on a plain background, a slanted line of any color and width stays in one piece" (
  original: Original,
  ground: StarterColor,
  line: StarterColor,
  seed: u32,
) {
  set_time_limit(120s)
  if line == ground { return }
  side = large_sides[original]
  var dice = random.new(seed)
  for width in 1..=4 {
    // It runs from the top edge to the bottom one, so a break would let the two sides meet.
    (top, bottom) = (8 + dice.below(side - 16), 8 + dice.below(side - 16))
    var large = filled(Grid.blank(side), ground)
    paint(edit large, widened(shapes.line(Point(top, 0), Point(bottom, side - 1)), width), line)
    for small in every_size(large) {
      expect not shapes.region(small, Point(0, 0)).has(Point(small.side - 1, 0))
    }
  }
}

test "a light outline that's one small pixel wide shows around a filling too" {
  var large = filled(Grid.blank(32), blue)
  paint(edit large, shapes.block(Point(5, 5), Point(26, 26)), white)
  filling = each(red, dark)
  paint(edit large, shapes.block(Point(7, 7), Point(24, 24)), filling)
  expect rows_of(shrink(large, 16)) == rows_of(outlined(16, inset_box(16, 3), blue, white, filling))
}

test "the background inside a light triangle's tip doesn't break through it" {
  var large = filled(Grid.blank(64), blue)
  spine = shapes.trail([Point(34, 14), Point(49, 20), Point(41, 27), Point(34, 14)])
  paint(edit large, widened(spine, 2), white)
  expect leaks(large, shrink(large, 32), blue, white, 0) == []
}

// A darker line.

fn draw_lighter(than: Ink, edit dice: random.Rng) -> Ink {
  lighter = starter.colors.keys().filter(it => is_darker(than, it))
  lighter[dice.below(lighter.size)]
}

// A panel is a flat area that isn't the background. This one has a frame in the outline's color.
type Setting = transparent | background | panel

test "neither a filling nor a highlight opens an outline that's darker than all beside it" (
  original: Original,
  line: StarterColor,
  seed: u32,
) {
  set_time_limit(120s)
  if line == white { return }
  side = large_sides[original]
  var dice = random.new(seed)
  for setting in Setting.all {
    ground = if setting == :transparent { clear } else { draw_lighter(line, edit dice) }
    margin = if setting == :panel { side / 4 + 2 } else { 0 }
    for figure in Figure.all {
      var large = filled(Grid.blank(side), ground)
      paint(
        edit large,
        widened(draw_spine(figure, side, margin, edit dice), 1 + dice.below(4)),
        line,
      )
      if setting == :background and background_of(large) != ground { continue }

      inside = inside_of(large, line)
      if dice.chance(0.8) { paint(edit large, inside, draw_lighter(line, edit dice)) }

      // The highlight runs along the outline's inner edge, down to a row that may be off the board.
      (highlight, end) = (draw_lighter(line, edit dice), dice.below(3 * side) - side)
      edge =
        inside.filter(point => point.y < end and point.beside().any(it => large.at(it) == line))
      is_inside = Set.of(inside)
      paint(edit large, widened(edge, 1 + dice.below(2)).filter(it => is_inside.has(it)), highlight)

      if setting == :panel { paint(edit large, inset_box(side, 0), line) }
      for small in every_size(large) {
        found = leaks(large, small, ground, line, if setting == :panel { 1 } else { 0 })
        expect (setting, figure, small.side, found) == (setting, figure, small.side, [])
      }
    }
  }
}
