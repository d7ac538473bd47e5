import ./samples { Sample }
import ./sketches { speckles }
import ./svg

// Follows the directory, and checks that it describes each image and accounts for every byte.
fn images_in(file: [u8]) -> List<Bitmap> {
  expect file[..4] == [0, 0, 1, 0]
  count = Int(file.load_le16(4))
  var images = List<Bitmap>(), end = 6 + 16 * count
  for entry in file[6..6 + 16 * count].chunks(16) {
    (size, start) = (Int(entry.load_le32(8)), Int(entry.load_le32(12)))
    image = png_file.decode(file[start..start + size])
    expect start == end and entry[..8] == [u8(image.width), u8(image.height), 0, 0, 1, 0, 32, 0]
    images.push(image)
    end += size
  }

  expect end == file.size
  images
}

// Each pixel that isn't transparent, as its row, its column and its color with its opacity.
fn pixels_in(image: Bitmap) -> List<(Int, Int, Text)> {
  var pixels = List<(Int, Int, Text)>()
  for y in 0..image.height {
    for x in 0..image.width {
      if image.at(x, y) != 0 { pixels.push((y, x, "#{image.at(x, y).hex(8)}")) }
    }
  }

  pixels
}

fn expect_same_as_svg(made: Icon, sides: [Int]) {
  images = images_in(encode(made))
  expect images.map(it => (Int(it.width), Int(it.height))) == sides.map(side => (side, side))
  for image in images {
    coats = svg.coats_in(svg.document(made.version(image.width), made.palette, :rects))
    expect pixels_in(image) == coats.map(((y, x, color)) => (y, x, "{color}ff"))
  }
}

test "each image has the pixels of that size's SVG file" {
  expect_same_as_svg(Sample.rocket.icon(), [48, 32, 24, 16])
}

test "each image matches its SVG file for the other originals too, retouched all over" {
  sides: List<Int> = each([64, 48, 32, 24, 16], [32, 24, 16, 12])
  var made = Icon.blank("", sides[0])
  for side in sides[..2] { made.apply(icon.repaint(speckles(side, 7))) }

  expect_same_as_svg(made, sides)
}
