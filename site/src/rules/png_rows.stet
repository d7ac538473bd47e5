// How a PNG lays out its pixels, once they've been decompressed.
import ./bitmap { Bitmap, Length, Rgba, rgba, transparent }

pub type Refusal = unreadable | too_large

pub table ColorType | code: u8 | channels: Int {
  gray              | 0        | 1
  rgb               | 2        | 3
  indexed           | 3        | 1
  gray_alpha        | 4        | 2
  rgb_alpha         | 6        | 4
}

pub fn ColorType.allows(self, depth: Int) -> Bool {
  match self {
    :gray => depth is 1 | 2 | 4 | 8 | 16
    :indexed => depth is 1 | 2 | 4 | 8
    else => depth is 8 | 16
  }
}

// How many bits a pixel has in each channel.
pub type Depth = Int where 1 <= it <= 16

pub data Header {
  width: Length,
  height: Length,
  color_type: ColorType,
  depth: Depth,
  is_interlaced: Bool,
  // Three bytes for each color of an indexed picture.
  colors: List<u8> = [],
  // An opacity for each of those colors. In a picture that isn't indexed and has no alpha channel,
  // it's the one color that's transparent, with two bytes for each channel.
  transparency: List<u8> = [],
}

// A lattice of the picture's pixels. An interlaced file has seven, one after another.
data Pass { left: Int, top: Int, across: Int, down: Int, columns: Int, rows: Int }

const lattices: List<(Int, Int, Int, Int)> = [
  (0, 0, 8, 8), (4, 0, 8, 8), (0, 4, 4, 8), (2, 0, 4, 4), (0, 2, 2, 4), (1, 0, 2, 2), (0, 1, 1, 2),
]

fn Header.passes(self) -> List<Pass> {
  var passes = List<Pass>()
  for (left, top, across, down) in if @is_interlaced { lattices } else { [(0, 0, 1, 1)] } {
    (columns, rows) = ((@width - left).ceil_div(across), (@height - top).ceil_div(down))
    if columns > 0 and rows > 0 { passes.push(Pass { left, top, across, down, columns, rows }) }
  }

  passes
}

fn Header.bytes_for(self, pixels: Int) -> Int {
  (pixels * @color_type.channels * @depth).ceil_div(8)
}

// The size of all the rows. Each begins with a byte that names its filter.
pub fn Header.row_bytes(self) -> Int {
  @passes().sum(pass => pass.rows * (1 + @bytes_for(pass.columns)))
}

pub fn decode(header: Header, rows: [u8]) -> Bitmap fails Refusal {
  if rows.size != header.row_bytes() { fail Refusal.unreadable }
  var picture = Bitmap(header.width, header.height, (_, _) => transparent), start = 0
  for pass in header.passes() {
    var above = List.filled(header.bytes_for(pass.columns), u8(0))
    for y in 0..pass.rows {
      end = start + 1 + above.size
      var row = rows[start + 1..end].list()
      unfilter(edit row, above, rows[start], header.bytes_for(1))
      for x in 0..pass.columns {
        picture.set(pass.left + x * pass.across, pass.top + y * pass.down, header.pixel(row, x))
      }

      above = row
      start = end
    }
  }

  picture
}

// A byte is stored as its difference from a guess, which comes from the pixels to its left and
// above.
fn unfilter(edit row: [u8], above: [u8], filter: u8, pixel_bytes: Int) {
  for at in 0..row.size {
    left = if at < pixel_bytes { 0 } else { row[at - pixel_bytes] }
    guess: u8 = match filter {
      0 => 0
      1 => left
      2 => above[at]
      3 => u8((Int(left) + above[at]) / 2)
      4 => paeth(left, above[at], if at < pixel_bytes { 0 } else { above[at - pixel_bytes] })
      else => fail Refusal.unreadable
    }

    row[at] = row[at] +% guess
  }
}

// Whichever neighbor is nearest to left + up - corner.
fn paeth(left: u8, up: u8, corner: u8) -> u8 {
  aim = Int(left) + up - corner
  (to_left, to_up, to_corner) = ((aim - left).abs(), (aim - up).abs(), (aim - corner).abs())
  if to_left <= min(to_up, to_corner) { left } else if to_up <= to_corner { up } else { corner }
}

fn Header.pixel(self, row: [u8], x: Int) -> Rgba {
  at = x * @color_type.channels
  if @color_type == :indexed { return @indexed_color(@sample(row, at)) }
  opacity: u8 = match @color_type {
    :gray_alpha => @level(row, at + 1)
    :rgb_alpha => @level(row, at + 3)
    else => if @is_transparent_color(row, at) { 0 } else { 255 }
  }

  first = @level(row, at)
  if @color_type is :gray | :gray_alpha { return rgba(first, first, first, opacity) }
  rgba(first, @level(row, at + 1), @level(row, at + 2), opacity)
}

fn Header.indexed_color(self, index: Int) -> Rgba {
  at = 3 * index
  if at + 3 > @colors.size { fail Refusal.unreadable }
  rgba(@colors[at], @colors[at + 1], @colors[at + 2], @transparency.get(index) else 255)
}

fn Header.is_transparent_color(self, row: [u8], at: Int) -> Bool {
  for channel in 0..@color_type.channels {
    if @transparency.be16(2 * channel) != @sample(row, at + channel) { return false }
  }

  true
}

// One channel of one pixel, as it's stored.
fn Header.sample(self, row: [u8], at: Int) -> u16 {
  match @depth {
    16 => row.load_be16(2 * at)
    8 => row[at]
    else => u16((row[at * @depth / 8] <<% (at * @depth % 8)) >> (8 - @depth))
  }
}

// The same, rounded to the nearest of 0 to 255.
fn Header.level(self, row: [u8], at: Int) -> u8 {
  most = (1 << @depth) - 1
  u8((Int(@sample(row, at)) * 255 + most / 2) / most)
}
