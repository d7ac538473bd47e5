import ./bitmap { Rgba, rgba }

// libpng wrote these, with every filter, a gamma, and the pixels split among several chunks. A name
// gives the color type, the depth, the width and the height, and says if there's a tRNS chunk.
const samples = embed "samples/png/"
const plain: [u8] = embed "samples/png/rgb-8-11-9.png"
const indexed: [u8] = embed "samples/png/indexed-2-11-9-interlaced-trns.png"

// What libpng was given for one channel of a pixel.
fn stored(x: Int, y: Int, channel: Int, depth: Int) -> Int {
  (x * x * 2749 + y * 7919 + x * y * 911 + channel * 20011 + 12345) / 7 % (1 << depth)
}

fn expected_pixel(x: Int, y: Int, color_type: Str, depth: Int, has_trns: Bool) -> Rgba {
  values = List.filled_by(4, channel => stored(x, y, channel, depth))
  most = F64((1 << depth) - 1)
  levels = values.map(it => u8((F64(it) / most * 255.0).round().to_int_clamped(0, 255)))

  // The first pixel has the transparent color, and half of a palette's colors have an opacity.
  opacity: u8 = if has_trns and values[0] == stored(0, 0, 0, depth) { 0 } else { 255 }
  match color_type {
    "gray" => rgba(levels[0], levels[0], levels[0], opacity)
    "gray_alpha" => rgba(levels[0], levels[0], levels[0], levels[1])
    "rgb" => rgba(levels[0], levels[1], levels[2], opacity)
    "rgb_alpha" => rgba(levels[0], levels[1], levels[2], levels[3])
    else => {
      index = u8(values[0])
      is_listed = has_trns and values[0] < (1 << depth) / 2
      rgba(index, 255 - index, index / 2, if is_listed { index + 100 } else { 255 })
    }
  }
}

test "every color type and depth is read exactly" {
  expect samples.size == 17
  for (name, file) in samples {
    parts = name.cut('.').0.split('-').list()
    [depth, width, height] = parts.filter_map(it => it.to_int()) else panic("a misnamed sample")
    picture = decode(file)
    expect (picture.width, picture.height) == (width, height)
    for y in 0..height {
      for x in 0..width {
        expect picture.at(x, y) == expected_pixel(x, y, parts[0], depth, name.contains("trns"))
      }
    }
  }
}

expect decode("Just some notes, which are longer than a header.") fails Refusal.unreadable

test "a file that's cut off anywhere is unreadable" {
  for size in 0..plain.size { expect decode(plain[..size]) fails Refusal.unreadable }
}

test "so is one with any byte damaged" {
  for at in 0..indexed.size {
    var damaged = indexed.list()
    damaged[at] ^= 1
    expect decode(damaged) fails Refusal.unreadable
  }
}
