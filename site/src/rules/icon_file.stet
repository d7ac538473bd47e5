// An icon as it's saved, in the browser or in a file.
import json { Json }
import ./grid { Grid, Ink, Point, Side }
import ./icon { Dab, Icon, large_sides }
import ./palette { Palette, Rgb }

pub data IconFile {
  name: Text,
  colors: List<SavedColor>,
  rows: List<Text>,
  retouches: List<SavedRetouch>,
}

pub data SavedColor { ink: Ink, hex: Text }
pub data SavedRetouch { side: Side, x: Int, y: Int, ink: Ink }

pub IconFile is Json

pub fn IconFile.of(icon: Icon) -> IconFile {
  IconFile {
    name: icon.name,
    colors: icon.palette.colors.map((ink, color) => SavedColor { ink, hex: color.hex() }),
    rows: icon.large.drawing(),
    retouches: icon.retouches.map((spot, ink) => {
      SavedRetouch { side: spot.side, x: spot.point.x, y: spot.point.y, ink }
    }),
  }
}

// The icon is rebuilt by ordinary changes, so it keeps every rule. A file is refused if any of it
// was left out on the way.
pub fn IconFile.icon(self) -> Icon? {
  // `drawing` has a letter for each of a palette's inks, but that's only tested.
  claim never panics except [Grid.drawing]

  side = try large_sides.first_where(it => it == @rows.size)
  var found = Map<Ink, Rgb>()
  for color in @colors { found[color.ink] = try Rgb.parse(color.hex) }

  var rebuilt = Icon.blank(@name, side, palette: try Palette.of(found))
  rebuilt.apply(icon.repaint(Grid.drawn(side, @rows.join("\n"))))
  for it in @retouches {
    rebuilt.apply(:paint(it.side, [Dab { point: Point(it.x, it.y), ink: it.ink }]))
  }

  if IconFile.of(rebuilt) == self { rebuilt } else { none }
}

// "My Rocket!" gives "my-rocket".
pub fn file_stem(name: Str) -> Text {
  lower = name.lower_ascii()
  words = lower.bytes.split_where(byte => byte is not 'a'..='z' | '0'..='9' | 128..=255)
  stem = words.filter(word => not word.is_empty()).map(word => word.utf8_lossy()).join("-")
  if stem.is_empty() { "icon" } else { stem }
}
