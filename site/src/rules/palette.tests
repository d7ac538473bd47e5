const teal = Rgb { red: 0, green: 128, blue: 138 }

expect teal.hex() == "#00808a"
expect Rgb.parse(each("", "00808a", "#0080", "#00808a80", "#00808g")) is none

test "a color reads back from its hex" (color: Rgb) { expect Rgb.parse(color.hex()) == color }

test "a removed color's ink is free again, and the others keep theirs" {
  var palette = Palette.starter()
  expect palette.free_ink() == 13
  palette.remove(3)
  expect palette.free_ink() == 3
  expect palette.colors.keys() == [1, 2, 4, 5, 6, 7, 8, 9, 10, 11, 12]
}

test "a palette fills up" {
  var palette = Palette.starter()
  while palette.free_ink() is some(ink) { palette.set(ink, teal) }
  expect palette.colors.size == 24
}

test "the last color can't be removed" {
  var palette = Palette.starter()
  for ink in palette.colors.keys() { palette.remove(ink) }
  expect palette.colors.keys() == [12]
}

// The 27 colors are evenly spaced, so there are many ties, and swatches that look alike.
type Level = u8 where it <= 2
type Levels = List<(Level, Level, Level)> where 2 <= it.size <= max_colors

test "the nearest other swatch goes by distance, then hex, then place" (levels: Levels, nth: u8) {
  shades = levels.map(it => Rgb { red: 100 * it.0, green: 100 * it.1, blue: 100 * it.2 })

  // The inks run backward, so that a swatch's place isn't its number.
  var found = Map<Ink, Rgb>()
  for place, shade in shades { found[u8(max_colors - place)] = shade }

  own = Int(nth) % shades.size
  (red, green, blue) = levels[own]
  var ranks = List<(Int, Text, Int)>()
  for place, it in levels {
    apart = (Int(it.0) - red).pow(2) + (Int(it.1) - green).pow(2) + (Int(it.2) - blue).pow(2)
    if place != own { ranks.push((apart, shades[place].hex(), place)) }
  }

  nearest = Palette { colors: found }.nearest_other(u8(max_colors - own))
  expect nearest == max_colors - ranks.sorted()[0].2
}

test "a swatch outlasts a new color, but isn't the one that's added in its ink" {
  ink: Ink = each(1, 11)
  earlier = Palette.starter()
  var palette = copy earlier
  palette.remove(5)
  palette.set(ink, teal)
  expect palette.still_offers(ink, earlier)
  palette.remove(ink)
  expect not palette.still_offers(ink, earlier) and palette.still_offers(clear, earlier)
  palette.set(ink, each(teal, earlier.colors[ink]))
  expect not palette.still_offers(ink, earlier) and palette.still_offers(12, earlier)
}

test "the last swatch is taken for another if it has a new color" {
  var palette = Palette.starter()
  if each(false, true) { palette.remove(12) }
  palette.set(12, teal)
  expect not palette.still_offers(12, Palette.starter())
}
