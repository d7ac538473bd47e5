import ./sketches { rows_of, sketch, speckles }

fn after(rows: Str, pen: Pen, start: Point, later: List<Point> = []) -> Text {
  var grid = sketch(4, rows)
  :paint(_, dabs) = Stroke { pen, start, later }.change(grid) else panic("it should paint")
  for dab in dabs { grid.set(dab.point, dab.ink) }

  rows_of(grid)
}

test "the mirrors reflect a stroke one way, the other, or both" {
  (mirror, expected) = each(
    (Mirror {}, ".1.. .... .... ...."),
    (Mirror { left_right: true }, ".11. .... .... ...."),
    (Mirror { top_bottom: true }, ".1.. .... .... .1.."),
    (Mirror { left_right: true, top_bottom: true }, ".11. .... .... .11."),
  )

  expect after("", Pen { mirror }, Point(1, 0)) == expected
}

test "a mirrored fill fills the other side's own region, whatever its shape" {
  pen = Pen { tool: :fill, ink: 5, mirror: Mirror { left_right: true } }
  expect after(".1.. 11.. .111 ....", pen, Point(0, 0)) == "5155 1155 .111 ...."
}

test "a wide eraser is centered on the pointer" {
  pen = Pen { tool: :eraser, width: 3 }
  expect after("2222 ".repeat(4), pen, Point(2, 1)) == "2... 2... 2... 2222"
}

test "moving carries the whole drawing, and leaves transparent pixels behind" {
  moved = after("12.. 3...", Pen { tool: :move }, Point(1, 1), later: [Point(0, 0), Point(3, 2)])
  expect moved == ".... ..12 ..3. ...."
}

const board_side = 12

// A pointer can be dragged past the edges.
type Reach = Int where -3 <= it < board_side + 3

// A pixel, and those that the mirrors show in its place.
fn images_of(point: Point, mirror: Mirror) -> List<Point> {
  x = if mirror.left_right { board_side - 1 - point.x } else { point.x }
  y = if mirror.top_bottom { board_side - 1 - point.y } else { point.y }
  [point, Point(x, point.y), Point(point.x, y), Point(x, y)]
}

fn aimed_at(change: Change) -> List<Point> {
  match change {
    :paint(_, dabs) => dabs.map(dab => dab.point)
    :release(_, points) => points
    else => panic("a stroke paints or releases")
  }
}

table tip_offsets(width: Width) -> List<Int> {
  1 => [0]
  2 => [0, 1]
  3 => [-1, 0, 1]
}

test "a tool touches the pixels under its tip and their reflections, and no others" (
  width: Width,
  mirror: Mirror,
  first: (Reach, Reach),
  rest: List<(Reach, Reach)>,
) {
  stops = ([first] + rest).map(((x, y)) => Point(x, y))
  (from, to, trail) = (stops[0], stops[stops.size - 1], shapes.trail(stops))
  spines: List<(Tool, List<Point>)> = [
    (:brush, if width == 1 { shapes.without_elbows(trail) } else { trail }),
    (:eraser, trail),
    (:release, trail),
    (:line, shapes.line(from, to)),
    (:box, shapes.trail([from, Point(to.x, from.y), to, Point(from.x, to.y), from])),
    (:oval, shapes.oval(from, to)),
    (:picker, []),
  ]

  (board, offsets) = (Grid.blank(board_side), tip_offsets(width))
  for (tool, spine) in spines {
    var under_tip = Set<Point>()
    for point in spine {
      for down in offsets {
        for right in offsets { under_tip.add(point.moved(right, down)) }
      }
    }

    drawn = Stroke { pen: Pen { tool, width, mirror }, start: from, later: stops[1..] }
    expect aimed_at(drawn.change(board))
      == board.points().filter(point => images_of(point, mirror).any(it => under_tip.has(it)))
  }
}

test "a fill spreads through its own color from each reflection, and no farther" (
  seed: u32,
  mirror: Mirror,
  x: Reach,
  y: Reach,
) {
  board = speckles(board_side, seed)
  var wet = Set.of(images_of(Point(x, y), mirror).filter(it => it.is_within(board_side)))
  loop {
    next = board.points().first_where(point => {
      not wet.has(point)
        and point.beside().any(it => wet.has(it) and board.at(it) == board.at(point))
    })

    wet.add(next else break)
  }

  fill = Stroke { pen: Pen { tool: :fill, mirror }, start: Point(x, y), later: [Point(0, 0)] }
  expect Set.of(aimed_at(fill.change(board))) == wet
}
