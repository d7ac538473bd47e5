import random
import ../icon { Icon, large_sides, repaint }
import ../palette { Rgb }
import ../sketches { dot, filled, inset_box, rows_of }

fn board_corners(side: Side) -> List<Point> {
  [Point(0, 0), Point(side - 1, 0), Point(0, side - 1), Point(side - 1, side - 1)]
}

fn expect_frame(large: Grid, side: Side, rim: Ink, rest: Ink) {
  frame = outlined(side, inset_box(side, 0), clear, rim, rest)
  expect rows_of(shrink(large, side)) == rows_of(frame)
}

test "there's no background if one corner has another swatch, even one that looks the same" {
  var made = Icon.blank("", 32)
  made.apply(repaint(outlined(32, inset_box(32, 1), white, dark, white)))
  made.apply(:set_color(13, Rgb { red: 255, green: 255, blue: 255 }))
  corner = each(board_corners(32))
  made.apply(dot(32, corner.x, corner.y, each(13, red, clear)))
  expect not made.version(16).has(dark)
}

test "a dark box one pixel inside a white board becomes the rim" {
  expect_frame(outlined(32, inset_box(32, 1), white, dark, white), each(16, 12), dark, white)
}

test "a dark box three pixels in becomes the rim, around another color" {
  expect_frame(outlined(64, inset_box(64, 3), white, dark, red), 16, dark, red)
}

test "a light box with the background on both sides becomes the rim" {
  expect_frame(outlined(48, inset_box(48, 1), blue, white, blue), 16, white, blue)
}

test "a dark circle that touches the edges of a white board holds its filling in" {
  expect_closed(32, shapes.oval(Point(0, 0), Point(31, 31)), white, dark, red)
}

test "a margin gives way to the frame, and not to a bolder highlight inside it" {
  var large = outlined(64, inset_box(64, 1), red, blue, dark)
  paint(edit large, inset_box(64, 2), white)
  expect_frame(large, 16, blue, dark)
}

// The first and last of at least half the board's rows or columns, often with a narrow margin.
fn draw_extent(side: Side, edit dice: random.Rng) -> (Int, Int) {
  near = dice.below(if dice.chance(0.7) { 5 } else { side / 2 + 1 })
  far = dice.below(side / 2 + 1 - near)
  if dice.chance(0.5) { (near, side - 1 - far) } else { (far, side - 1 - near) }
}

test "on a background, an outline stays closed if it's darker or has that on both sides" (
  original: Original,
  ground: StarterColor,
  seed: u32,
) {
  set_time_limit(120s)
  side = large_sides[original]
  var dice = random.new(seed)
  for line in starter.colors.keys().filter(it => it != ground) {
    fillings = starter.colors.keys().filter(it => {
      if is_darker(line, ground) { it != line } else { it == ground }
    })

    filling = fillings[dice.below(fillings.size)]
    (left, right) = draw_extent(side, edit dice)
    (top, bottom) = draw_extent(side, edit dice)
    (from, to) = (Point(left, top), Point(right, bottom))
    for outline in [shapes.oval(from, to), shapes.box(from, to)] {
      if board_corners(side).any(corner => outline.has(corner)) { continue }
      expect_closed(side, outline, ground, line, filling)
    }
  }
}

test "filling the background changes no thin frame, whatever its margin, width or crossbars" {
  (side, has_bars) = (each(large_sides), each(false, true))
  for margin in 1..=4 {
    var drawing = Grid.blank(side)
    for width in 1..=3 {
      paint(edit drawing, inset_box(side, margin + width - 1), red)
      if has_bars {
        (at, last) = (12 + width, side - 1 - margin)
        paint(edit drawing, shapes.line(Point(at, margin), Point(at, last)), red)
        paint(edit drawing, shapes.line(Point(margin, at), Point(last, at)), red)
      }

      for small in smaller_sides(drawing).filter(it => width * it < side) {
        for ground in [white, dark] {
          expect rows_of(shrink(filled(drawing, ground), small))
            == rows_of(filled(shrink(drawing, small), ground))
        }
      }
    }
  }
}

test "a dark outline along the board's edge beats a highlight between it and the filling" {
  var large = outlined(32, inset_box(32, 0), clear, dark, blue)
  paint(edit large, shapes.trail([Point(30, 1), Point(1, 1), Point(1, 30)]), white)
  expect_frame(large, 16, dark, blue)
}

test "an outline along the edge beats any lighter highlight between it and another color" (
  original: Original,
  line: StarterColor,
  filling: StarterColor,
  length: Margin,
) {
  side = large_sides[original]
  if filling == line { return }
  for highlight in starter.colors.keys().filter(it => is_darker(line, it)) {
    var large = outlined(side, inset_box(side, 0), clear, line, filling)
    for width in 1..=2 {
      paint(edit large, shapes.block(Point(1, 1), Point(1 + length, width)), highlight)
      paint(edit large, shapes.block(Point(1, 1), Point(width, side - 2)), highlight)
      for small in every_size(large) {
        expect inset_box(small.side, 0).filter(point => small.at(point) != line) == []
      }
    }
  }
}
