import ./bitmap { Length }
import ./sketches { extent_of }

fn black(width: Length, height: Length) -> Bitmap { Bitmap(width, height, (_, _) => 0x000000ff) }

fn extent(picture: Bitmap, side: Side) -> Text {
  extent_of(fit(picture, side).pixels.filter(it => it.color is not none).map(it => it.point))
}

test extent {
  black(21, 10), 32   => "5,11 to 25,20: 210"
  black(1, 1), 64     => "31,31 to 31,31: 1"
  black(32, 32), 32   => "0,0 to 31,31: 1024"
  black(200, 100), 64 => "0,16 to 63,47: 2048"
  black(2048, 1), 64  => "0,31 to 63,31: 64"
  black(5, 64), 32    => "14,0 to 16,31: 96"
  black(5, 65), 32    => "15,0 to 16,31: 64"
}

test "an opacity of 128 is opaque, and 127 is transparent" {
  opacities: List<u32> = [255, 128, 127, 0]
  expect extent(Bitmap(4, 1, (x, _) => opacities[x]), 32) == "14,15 to 15,15: 2"
}

// A plain model: of the pixels that touch a cell's center, the nearer to the middle, or the first.
fn taken(cell: Int, cells: Int, length: Int) -> Int {
  touching = List
    .filled_by(length, it => it)
    .filter(it => 2 * cells * it <= (2 * cell + 1) * length <= 2 * cells * (it + 1))
  touching.sorted_by(it => ((2 * it + 1 - length).abs(), it))[0]
}

// What each column or row of the board takes from the picture.
fn model(length: Int, longer: Int, side: Int) -> List<Int?> {
  exact = if longer <= side { F64(length) } else { F64(length * side) / F64(longer) }
  cells = (exact + 0.5).floor().to_int_clamped(1, side)
  var line = List.filled_by(cells, cell => some(taken(cell, cells, length)))
  while line.size < side {
    line.push(none)
    if line.size < side { line.insert(0, none) }
  }

  line
}

fn expect_as_modeled(width: Length, height: Length, side: Side) {
  // Each pixel's color tells where it came from.
  fitted = fit(Bitmap(width, height, (x, y) => u32((x << 20) | (y << 8) | 255)), side)
  (columns, rows) =
    (model(width, max(width, height), side), model(height, max(width, height), side))
  expect fitted.pixels.map(it => it.point) == Grid.blank(side).points()
  for pixel in fitted.pixels {
    expect pixel.color?.hex() == match (columns[pixel.point.x], rows[pixel.point.y]) {
      (some(x), some(y)) => some("#{x.hex(3)}{y.hex(3)}")
      else => none
    }
  }
}

type Modest = Int where 1 <= it <= 200

test "each pixel takes the picture's pixel under its center" (
  width: Modest,
  height: Modest,
  side: Side,
) {
  expect_as_modeled(width, height, side)
}

test "a center on a boundary takes the pixel nearer the middle, even in the longest pictures" {
  (width, height) = each((64, 64), (64, 6), (6, 64), (128, 96), (2048, 96), (33, 2047))
  expect_as_modeled(width, height, each(12, 32, 48))
}
