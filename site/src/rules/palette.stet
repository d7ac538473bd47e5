// The colors that an icon may use.
import colors { Color }
import ./grid { Grid, Ink, Point, clear }

pub const max_colors = 24

// The most colors that an import may bring a palette to.
pub type Limit = Int where 1 <= it <= max_colors

// A color with no transparency, so that a pixel is either opaque or clear.
pub data Rgb { red: u8, green: u8, blue: u8 }

pub fn Rgb.parse(text: Str) -> Rgb? {
  digits = try text.strip_prefix("#")
  if digits.size != 6 { return none }
  number = try digits.parse_digits(16)
  Rgb { red: u8.wrap(number >> 16), green: u8.wrap(number >> 8), blue: u8.wrap(number) }
}

pub fn Rgb.hex(self) -> Text { "#{@red.hex(2)}{@green.hex(2)}{@blue.hex(2)}" }

pub fn Rgb.number(self) -> Int { 0x10000 * Int(@red) + 0x100 * Int(@green) + @blue }

pub fn Rgb.distance_to(self, other: Rgb) -> Int {
  claim result >= 0 and (result == 0) == (self == other)

  (red, green, blue) = (Int(@red) - other.red, Int(@green) - other.green, Int(@blue) - other.blue)
  red * red + green * green + blue * blue
}

pub fn Rgb.css(self) -> Color { colors.rgb(@red, @green, @blue) }

// How bright the color looks, from 0 to 255.
pub fn Rgb.brightness(self) -> Int { (3 * Int(@red) + 6 * Int(@green) + @blue) / 10 }

// A color keeps its ink for as long as it's in the palette, whichever others come and go.
pub type Palette { pub readonly colors: Map<Ink, Rgb> }
  claim every ink, _ in @colors { 1 <= ink <= max_colors }
  claim @colors.size >= 1

const starter_colors = [
  "#1f1b33", "#ffffff", "#c9d1e3", "#7d86a8", "#ef4b57", "#b02a4f",
  "#ff9538", "#ffdc5e", "#3577d9", "#8fe0f5", "#4cb868", "#8a5a44",
]

pub fn Palette.starter() -> Palette {
  var found = Map<Ink, Rgb>()
  for index, hex in starter_colors {
    found[u8(index + 1)] = Rgb.parse(hex) else panic("a starter color is misspelled")
  }

  Palette { colors: found }
}

pub fn Palette.only(color: Rgb) -> Palette {
  var found = Map<Ink, Rgb>()
  found[1] = color
  Palette { colors: found }
}

pub fn Palette.of(found: Map<Ink, Rgb>) -> Palette? {
  if found.is_empty() or not found.all((ink, _) => 1 <= ink <= max_colors) { return none }
  Palette { colors: found }
}

// Whether a pixel may hold this ink.
pub fn Palette.offers(self, ink: Ink) -> Bool { ink == clear or @colors.has(ink) }

// Each pixel is transparent, or has one of the palette's colors.
pub spec fn keeps_to(grid: Grid, palette: Palette) -> Bool {
  every point: Point { palette.offers(grid.at(point)) }
}

// From 0 for white to 255 for black. A transparent pixel is lighter than any color.
pub fn Palette.darkness(self, ink: Ink) -> Int {
  color = @colors.get(ink) else return -1
  255 - color.brightness()
}

// A tie goes to the lower hex number, and then to the first of the swatches that look alike.
pub fn Palette.nearest(self, color: Rgb) -> Ink {
  claim @colors.has(result)
  claim every _, other in @colors {
    @colors[result].distance_to(color) <= other.distance_to(color)
  }

  ranks = @colors.map((_, other) => (other.distance_to(color), other.number()))
  @colors.key_at(ranks.find_min_by(it => it) else panic("a palette has a color"))
}

// The swatch that's most like this one, which mustn't be the only one.
pub fn Palette.nearest_other(self, ink: Ink) -> Ink {
  require @colors.has(ink) and @colors.size > 1
  claim result != ink and @colors.has(result)
  claim every other, color in @colors {
    other == ink or @colors[result].distance_to(@colors[ink]) <= color.distance_to(@colors[ink])
  }

  var others = copy self
  others.remove(ink)
  others.nearest(@colors[ink])
}

pub fn Palette.distance_to(self, color: Rgb) -> Int { @colors[@nearest(color)].distance_to(color) }

// The ink that the next color will get, or none if the palette is full.
pub fn Palette.free_ink(self) -> Ink? {
  claim if result is some(ink) { not @offers(ink) }

  for number in 1..=max_colors {
    if not @colors.has(u8(number)) { return u8(number) }
  }

  none
}

// Whether a color can have this ink.
pub spec fn is_color(ink: Ink) -> Bool { 1 <= ink <= max_colors }

// Every other ink has the same color in both palettes, or is in neither.
pub spec fn differ_only_in(ink: Ink, was: Palette, now: Palette) -> Bool {
  every other: Ink {
    other == ink or now.colors.get(other) == was.colors.get(other)
  }
}

// Whether this has each of the other's colors, under the same ink.
pub fn Palette.includes(self, other: Palette) -> Bool {
  other.colors.all((ink, color) => @colors.get(ink) == color)
}

// Whether an ink is still the swatch that it was in an earlier palette. A removed color's ink goes
// to the next one that's added, which comes last, so a swatch with a new color has to show that it
// has kept its place.
pub fn Palette.still_offers(self, ink: Ink, earlier: Palette) -> Bool {
  if ink == clear { return true }
  place = @colors.position(ink) else return false
  old_place = earlier.colors.position(ink) else return false
  onward = earlier.colors.keys()[old_place..].list()
  not @colors.keys()[..place].any(other => onward.has(other))
    and onward.any(other => @colors.get(other) == earlier.colors.get(other))
}

// Adds a color, or changes the one that has this ink.
pub fn Palette.set(edit self, ink: Ink, color: Rgb) {
  claim if is_color(ink) { @colors.get(ink) == color }
  claim differ_only_in(ink, old self, self)

  if 1 <= ink <= max_colors { @colors[ink] = color }
}

// The last color stays, so that there's always one to draw with.
pub fn Palette.remove(edit self, ink: Ink) {
  claim differ_only_in(ink, old self, self)
  claim not @colors.has(ink) or identical(self, old self)

  others = @colors.filter((other, _) => other != ink)
  if not others.is_empty() { @colors = others }
}
