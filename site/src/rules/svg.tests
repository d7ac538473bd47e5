import ./grid { Point, clear }
import ./shapes
import ./sketches { Patch, patchwork, sketch, speckles }

const flag = sketch(4, "1555 1555 1... 1..1")

test "rectangles are grouped by color" {
  expect document(flag, Palette.starter(), :rects) == """
    <svg xmlns="http://www.w3.org/2000/svg" width="4" height="4" viewBox="0 0 4 4" shape-rendering="crispEdges">
    <g fill="#1f1b33">
    <rect x="0" y="0" width="1" height="4"/>
    <rect x="3" y="3" width="1" height="1"/>
    </g>
    <g fill="#ef4b57">
    <rect x="1" y="0" width="3" height="2"/>
    </g>
    </svg>

    """
}

test "paths have the same rectangles" {
  expect document(flag, Palette.starter(), :paths).lines()[1..] == [
    `<path fill="#1f1b33" d="M0 0h1v4h-1zM3 3h1v1h-1z"/>`,
    `<path fill="#ef4b57" d="M1 0h3v2h-3z"/>`,
    "</svg>",
  ]
}

// The pixels that a path's `d` fills. This follows the pen as a viewer would, and counts how often
// the outline winds round each pixel, so a pixel under two rectangles is listed twice.
fn filled_by_path(commands: Str) -> List<Point> {
  var winding = Map<Point, Int>(), start = Point(0, 0), pen = Point(0, 0)
  letters = commands.bytes.filter(is_letter)
  for index, arguments in commands.bytes.split_where(is_letter)[1..] {
    numbers = arguments.words().filter_map(word => word.utf8_lossy().to_int())
    from = pen
    pen = match (letters[index], numbers) {
      ('M', [x, y]) => Point(x, y)
      ('h', [right]) => pen.moved(right, 0)
      ('v', [down]) => pen.moved(0, down)
      ('z', []) if pen.x == start.x or pen.y == start.y => start
      else => panic("a broken path")
    }

    if letters[index] == 'M' {
      start = pen
      continue
    }

    for y in min(from.y, pen.y)..max(from.y, pen.y) {
      for x in 0..pen.x {
        winding.get_or_insert(Point(x, y), 0) += if pen.y > from.y { 1 } else { -1 }
      }
    }
  }

  winding.keys().flat_map(point => List.filled(winding[point].abs(), point))
}

// Each coat of paint in a file of either markup, as its row, its column and its color.
pub fn coats_in(file: Str) -> List<(Int, Int, Text)> {
  var fill = "", coats = List<(Int, Int, Text)>()
  for line in file.lines() {
    points: List<Point> = match line.split('"').list() {
      ["<g fill=", color, ">"] => {
        fill = color
        []
      }
      ["<rect x=", x, " y=", y, " width=", width, " height=", height, "/>"] => {
        corner = Point(number(x), number(y))
        shapes.block(corner, corner.moved(number(width) - 1, number(height) - 1))
      }
      ["<path fill=", color, " d=", commands, "/>"] => {
        fill = color
        filled_by_path(commands)
      }
      ["<svg xmlns=", ..] | ["</g>"] | ["</svg>"] => []
      else => panic("a broken line")
    }

    for point in points { coats.push((point.y, point.x, fill)) }
  }

  coats.sorted()
}

fn is_letter(byte: u8) -> Bool { byte is 'a'..='z' | 'A'..='Z' }

fn number(digits: Str) -> Int { digits.to_int() else panic("a broken number") }

fn expect_exact_files(drawn: Grid, colors: Palette) {
  opaque = drawn.points().filter(point => drawn.at(point) != clear)
  for markup in Markup.all {
    file = document(drawn, colors, markup)
    expect file.contains(" viewBox=\"0 0 {drawn.side} {drawn.side}\" ")
    expect coats_in(file) == opaque.map(it => (it.y, it.x, colors.colors[drawn.at(it)].hex()))
  }
}

test "the written file paints each opaque pixel once, in its color" (patches: List<Patch>) {
  expect_exact_files(patchwork(32, patches), Palette.starter())
}

test "so does one of any size, in any colors" (side: Side, seed: u32, shades: [Rgb; 3]) {
  var colors = Palette.starter()
  for index, shade in shades { colors.set(u8(index + 1), shade) }

  expect_exact_files(speckles(side, seed), colors)
}
