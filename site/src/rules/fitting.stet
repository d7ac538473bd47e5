// Fits a picture to a board, without blending.
import ./bitmap { Bitmap, Zoom, color_of }
import ./grid { Grid, Point, Side }
import ./palette { Palette, Rgb }

// A transparent pixel has no color.
pub data Pixel { point: Point, color: Rgb? }

// Every pixel of the board, and the width and height that the picture takes up there.
pub data Fitted { side: Side, width: Int, height: Int, pixels: List<Pixel> }

pub fn fit(picture: Bitmap, side: Side) -> Fitted {
  longer = picture.longer_side()
  width = fitted_length(picture.width, longer, side)
  height = fitted_length(picture.height, longer, side)
  pixels = Grid.blank(side).points().map(point => {
    x = source(point.x - (side - width) / 2, width, picture.width)
    y = source(point.y - (side - height) / 2, height, picture.height)
    Pixel { point, color: color_at(picture, x, y) }
  })

  Fitted { side, width, height, pixels }
}

pub spec fn looks_like(fitted: Fitted, grid: Grid, palette: Palette) -> Bool {
  fitted.side == grid.side
    and every pixel in fitted.pixels { pixel.color == palette.colors.get(grid.at(pixel.point)) }
}

// A grid's picture, at any scale, fits back onto that grid exactly.
pub proof fn fits_back(grid: Grid, palette: Palette, zoom: Zoom) {
  claim if fit(Bitmap.of(grid, palette, zoom), grid.side) returns fitted {
    looks_like(fitted, grid, palette)
  }
}

fn color_at(picture: Bitmap, x: Int?, y: Int?) -> Rgb? { color_of(picture.at(try x, try y)) }

fn fitted_length(length: Int, longer: Int, side: Side) -> Int {
  if longer <= side { length } else { max(1, (2 * length * side + longer) / (2 * longer)) }
}

// Which of the picture's columns or rows is under the center of a fitted one. A margin has none.
fn source(cell: Int, cells: Int, length: Int) -> Int? {
  if not 0 <= cell < cells { return none }

  // This counts in steps of which a pixel has 2 * cells. From the middle on, it goes one step back,
  // which only matters on a boundary.
  center = (2 * cell + 1) * length
  (if 2 * cell + 1 < cells { center } else { center - 1 }) / (2 * cells)
}
