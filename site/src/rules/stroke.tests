import ./sketches { rows_of, sketch }

fn after(rows: Str, pen: Pen, start: Point, later: List<Point> = []) -> Text {
  var grid = sketch(4, rows)
  :paint(_, dabs) = Stroke { pen, start, later }.change(grid) else panic("it should paint")
  for dab in dabs { grid.set(dab.point, dab.ink) }

  rows_of(grid)
}

test "the mirrors reflect a stroke one way, the other, or both" {
  (mirror, expected) = each(
    (Mirror {}, ".1.. .... .... ...."),
    (Mirror { left_right: true }, ".11. .... .... ...."),
    (Mirror { top_bottom: true }, ".1.. .... .... .1.."),
    (Mirror { left_right: true, top_bottom: true }, ".11. .... .... .11."),
  )

  expect after("", Pen { mirror }, Point(1, 0)) == expected
}

test "a mirrored fill fills the other side's own region, whatever its shape" {
  pen = Pen { tool: :fill, ink: 5, mirror: Mirror { left_right: true } }
  expect after(".1.. 11.. .111 ....", pen, Point(0, 0)) == "5155 1155 .111 ...."
}

test "a wide eraser is centered on the pointer" {
  pen = Pen { tool: :eraser, width: 3 }
  expect after("2222 ".repeat(4), pen, Point(2, 1)) == "2... 2... 2... 2222"
}

test "moving carries the whole drawing, and leaves transparent pixels behind" {
  moved = after("12.. 3...", Pen { tool: :move }, Point(1, 1), later: [Point(0, 0), Point(3, 2)])
  expect moved == ".... ..12 ..3. ...."
}
