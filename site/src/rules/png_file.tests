import ./bitmap { Rgba, rgba }
import ./sketches { Extent }

// libpng wrote these, with every filter, a gamma, and the pixels split among several chunks. A name
// gives the color type, the depth, the width and the height, and says if there's a tRNS chunk.
const samples = embed "samples/png/"
const plain: [u8] = embed "samples/png/rgb-8-11-9.png"
const indexed: [u8] = embed "samples/png/indexed-2-11-9-interlaced-trns.png"

// What libpng was given for one channel of a pixel.
fn stored(x: Int, y: Int, channel: Int, depth: Int) -> Int {
  (x * x * 2749 + y * 7919 + x * y * 911 + channel * 20011 + 12345) / 7 % (1 << depth)
}

fn expected_pixel(x: Int, y: Int, color_type: Str, depth: Int, has_trns: Bool) -> Rgba {
  values = List.filled_by(4, channel => stored(x, y, channel, depth))
  most = F64((1 << depth) - 1)
  levels = values.map(it => u8((F64(it) / most * 255.0).round().to_int_clamped(0, 255)))

  // The first pixel has the transparent color, and half of a palette's colors have an opacity.
  opacity: u8 = if has_trns and values[0] == stored(0, 0, 0, depth) { 0 } else { 255 }
  match color_type {
    "gray" => rgba(levels[0], levels[0], levels[0], opacity)
    "gray_alpha" => rgba(levels[0], levels[0], levels[0], levels[1])
    "rgb" => rgba(levels[0], levels[1], levels[2], opacity)
    "rgb_alpha" => rgba(levels[0], levels[1], levels[2], levels[3])
    else => {
      index = u8(values[0])
      is_listed = has_trns and values[0] < (1 << depth) / 2
      rgba(index, 255 - index, index / 2, if is_listed { index + 100 } else { 255 })
    }
  }
}

test "every color type and depth is read exactly" {
  expect samples.size == 17
  for (name, file) in samples {
    parts = name.cut('.').0.split('-').list()
    [depth, width, height] = parts.filter_map(it => it.to_int()) else panic("a misnamed sample")
    picture = decode(file)
    expect (picture.width, picture.height) == (width, height)
    for y in 0..height {
      for x in 0..width {
        expect picture.at(x, y) == expected_pixel(x, y, parts[0], depth, name.contains("trns"))
      }
    }
  }
}

expect decode("Just some notes, which are longer than a header.") fails Refusal.unreadable

test "a file that's cut off anywhere is unreadable" {
  for size in 0..plain.size { expect decode(plain[..size]) fails Refusal.unreadable }
}

test "a file with any byte damaged is unreadable" {
  for at in 0..indexed.size {
    var damaged = indexed.list()
    damaged[at] ^= 1
    expect decode(damaged) fails Refusal.unreadable
  }
}

test "a picture reads back from its file" (width: Extent, height: Extent, pixels: [Rgba; 13]) {
  picture = Bitmap(width, height, (x, y) => pixels[(y * width + x) % 13])
  expect decode(encode(picture)) == picture
}

// A file whose checksums are right, whatever else is wrong with it.
fn file_with(width: u32, height: u32, layout: [u8], rows: [u8], extra: Str = "tEXt") -> List<u8> {
  var file = signature.list()
  put_chunk(edit file, "IHDR", concat([width.be_bytes(), height.be_bytes(), layout]))
  put_chunk(edit file, extra, [0, 1, 2])
  put_chunk(edit file, "IDAT", gzip.compress(rows, format: :zlib))
  put_chunk(edit file, "IEND", [])
  file
}

const gray: [u8] = [8, 0, 0, 0, 0]

fn zeros(count: Int) -> List<u8> { List.filled(count, u8(0)) }

test "a picture may be 2,048 pixels wide or high, and no more" {
  expect decode(file_with(2048, 1, gray, zeros(2049))).width == 2048
  expect decode(file_with(1, 2048, gray, zeros(4096))).height == 2048
  expect decode(file_with(2049, 1, gray, zeros(2050))) fails Refusal.too_large
  expect decode(file_with(1, 2049, gray, zeros(4098))) fails Refusal.too_large
}

test "one with no pixels, more than it declares, or an unknown chunk that matters is unreadable" {
  expect decode(file_with(0, 1, gray, [])) fails Refusal.unreadable
  expect decode(file_with(1, 1, gray, zeros(100_000))) fails Refusal.unreadable
  expect decode(file_with(1, 1, gray, zeros(2), extra: "CgBI")) fails Refusal.unreadable
}

test "any layout is either read or refused" (rows: [u8; 9]) {
  for depth in 0..=17 {
    for code in 0..=7 {
      for size in [2, 3, 4, 5, 7, 9] {
        extra = if rows[1] % 2 == 0 { "PLTE" } else { "tRNS" }
        row = concat([[rows[0] % 6], rows[1..size]])
        file = file_with(1, 1, [u8(depth), u8(code), 0, 0, rows[2] % 3], row, extra: extra)
        picture = decode(file) catch refusal {
          expect refusal == :unreadable
          continue
        }

        expect picture.width == 1 and depth is 1 | 2 | 4 | 8 | 16 and code is 0 | 2 | 3 | 4 | 6
      }
    }
  }
}
