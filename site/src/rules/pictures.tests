// Pictures for the other tests to import.
import ./bitmap { Bitmap, Length, Rgba }
import ./samples { Sample }

pub fn solid(width: Length, height: Length, pixel: Rgba) -> Bitmap {
  Bitmap(width, height, (_, _) => pixel)
}

pub fn flag() -> Bitmap {
  Bitmap(21, 10, (x, _) => if x < 14 { 0x008080ff } else { 0xffcc00ff })
}

pub fn halves() -> Bitmap {
  Bitmap(200, 100, (x, _) => if x < 100 { 0xff0000ff } else { 0x0000ffff })
}

// 4 red pixels, 636 white ones and 384 that are nearly white.
pub fn nearly_white() -> Bitmap {
  Bitmap(32, 32, (x, y) => {
    if y >= 20 { 0xf8f8f8ff } else if y == 0 and x < 4 { 0xff0000ff } else { 0xffffffff }
  })
}

// The rocket at 16 px, with two derived pixels changed, and one retouch.
pub fn edited_rocket() -> Bitmap {
  rocket = Sample.rocket.icon()
  var picture = Bitmap.of(rocket.version(16), rocket.palette, 1)
  picture.set(0, 0, 0x008080ff)
  picture.set(7, 0, 0)
  picture.set(7, 1, 0xffffffff)
  picture
}
