const teal = Rgb { red: 0, green: 128, blue: 138 }

expect teal.hex() == "#00808a"
expect Rgb.parse(each("", "00808a", "#0080", "#00808a80", "#00808g")) is none

test "a color reads back from its hex" (color: Rgb) { expect Rgb.parse(color.hex()) == color }

test "a removed color's ink is free again, and the others keep theirs" {
  var palette = Palette.starter()
  expect palette.free_ink() == 13
  palette.remove(3)
  expect palette.free_ink() == 3
  expect palette.colors.keys() == [1, 2, 4, 5, 6, 7, 8, 9, 10, 11, 12]
}

test "a palette fills up" {
  var palette = Palette.starter()
  while palette.free_ink() is some(ink) { palette.set(ink, teal) }
  expect palette.colors.size == 24
}

test "the last color can't be removed" {
  var palette = Palette.starter()
  for ink in palette.colors.keys() { palette.remove(ink) }
  expect palette.colors.keys() == [12]
}
