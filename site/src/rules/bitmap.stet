// A picture as a PNG file holds it, of any shape and in any colors.
import ./grid { Grid, Point }
import ./palette { Palette, Rgb }

// Red, green, blue and opacity, from the highest byte down. A picture can have four million of
// these, which is too many for a record each.
pub type Rgba = u32

pub const transparent: Rgba = 0

pub fn rgba(red: u8, green: u8, blue: u8, opacity: u8) -> Rgba {
  (u32(red) << 24) | (u32(green) << 16) | (u32(blue) << 8) | opacity
}

// The pixel of a solid color, or of none.
pub fn pixel_of(color: Rgb?) -> Rgba {
  claim color_of(result) == color
  claim result & 0xff == if color is none { 0 } else { 255 }

  solid = color else return transparent
  rgba(solid.red, solid.green, solid.blue, 255)
}

// A pixel that's at least half opaque counts as solid, and any other as transparent.
pub fn color_of(pixel: Rgba) -> Rgb? {
  if u8.wrap(pixel) < 128 { return none }
  Rgb { red: u8.wrap(pixel >> 24), green: u8.wrap(pixel >> 16), blue: u8.wrap(pixel >> 8) }
}

pub const max_length = 2048

// A width or a height.
pub type Length = Int where 1 <= it <= max_length

pub type Bitmap { pub readonly width: Length, pub readonly height: Length, rows: List<List<Rgba>> }
  claim @rows.size == @height
  claim every row in @rows { row.size == @width }

pub fn Bitmap.new(width: Length, height: Length, pixel: pure fn(Int, Int) -> Rgba) -> Bitmap {
  rows = List.filled_by(height, y => List.filled_by(width, x => pixel(x, y)))
  Bitmap { width, height, rows }
}

pub fn Bitmap.longer_side(self) -> Length { max(@width, @height) }

pub fn Bitmap.at(self, x: Int, y: Int) -> Rgba { @rows[y][x] }

pub fn Bitmap.set(edit self, x: Int, y: Int, pixel: Rgba) { @rows[y][x] = pixel }

// How wide a square each of an icon's pixels becomes.
pub type Zoom = Int where it is 1 | 2 | 4

pub const zooms: List<Zoom> = [1, 2, 4]

pub fn Bitmap.of(grid: Grid, palette: Palette, zoom: Zoom) -> Bitmap {
  claim result.width == grid.side * zoom and result.height == result.width
  claim every y in 0..result.height {
    every x in 0..result.width {
      color = palette.colors.get(grid.at(Point(x / zoom, y / zoom)))
      color_of(result.at(x, y)) == color and (result.at(x, y) & 0xff) is 0 | 255
    }
  }

  length = grid.side * zoom
  Bitmap(length, length, (x, y) => pixel_of(palette.colors.get(grid.at(Point(x / zoom, y / zoom)))))
}
