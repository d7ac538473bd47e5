import random
import ./bitmap { Bitmap, rgba, zooms }
import ./fitting { fit }
import ./grid { Point, Side }
import ./pictures { edited_rocket, flag, halves, nearly_white, solid }
import ./png_file
import ./samples { Sample }
import ./shapes { block }
import ./sketches { dot, scribbles }

fn hexes(made: Icon) -> List<Text> { made.palette.colors.map((_, color) => color.hex()) }

// Each pixel's color, in reading order. A transparent one has "".
fn looks(made: Icon, side: Side) -> List<Text> {
  version = made.version(side)
  version.points().map(point => made.palette.colors.get(version.at(point))?.hex() else "")
}

fn points_in(made: Icon, hex: Str) -> List<Point> {
  made.large.points().filter(point => made.palette.colors.get(made.large.at(point))?.hex() == hex)
}

test icon_name {
  "flag.png"       => "flag"
  "My logo.v2.PNG" => "My logo.v2"
  "logo.v2"        => "logo.v2"
  "png"            => "png"
}

test first_side {
  solid(32, 32, 0) => 32
  solid(1, 33, 0)  => 48
  solid(48, 1, 0)  => 48
  solid(49, 1, 0)  => 64
  solid(65, 1, 0)  => 64
}

test "a small picture is centered, in just its own colors" {
  made = new_icon("flag", fit(flag(), 32), 24)
  expect hexes(made) == ["#008080", "#ffcc00"]
  expect points_in(made, "#008080") == block(Point(5, 11), Point(18, 20))
  expect points_in(made, "#ffcc00") == block(Point(19, 11), Point(25, 20))
}

test "a large picture is shrunk, and a tie for the commonest color goes to the lower" {
  made = new_icon("", fit(halves(), 64), 24)
  expect hexes(made) == ["#0000ff", "#ff0000"]
  expect points_in(made, "#ff0000") == block(Point(0, 16), Point(31, 47))
  expect points_in(made, "#0000ff") == block(Point(32, 16), Point(63, 47))
}

test "shrinking treats both sides alike, so a line near each edge is kept" {
  ruled = Bitmap(64, 64, (x, _) => if x is 1 | 62 { 0x000000ff } else { 0xffffffff })
  made = new_icon("", fit(ruled, 32), 24)
  expect points_in(made, "#ffffff") == block(Point(1, 0), Point(30, 31))
  expect points_in(made, "#000000").size == 64
}

test "a few pixels of a far color come before many of a near one" {
  (limit, expected) = each(
    (24, "636 #ffffff, 4 #ff0000, 384 #f8f8f8"),
    (2, "1020 #ffffff, 4 #ff0000"),
    (1, "1024 #ffffff"),
  )
  fitted = fit(nearly_white(), 32)
  made = new_icon("", fitted, limit)
  expect hexes(made).map(hex => "{points_in(made, hex).size} {hex}").join(", ") == expected
  expect lost_colors(fitted, made.palette) == 3 - hexes(made).size
}

test "a picture with nothing opaque gets the usual palette" {
  expect new_icon("a", fit(solid(9, 9, 0xff00007f), 32), each(1, 24)) == Icon.blank("a", 32)
}

test "a color that shrinking has skipped isn't counted" {
  ruled = Bitmap(64, 64, (x, _) => if x == 0 { 0x000000ff } else { 0xffffffff })
  expect hexes(new_icon("", fit(ruled, 32), 24)) == ["#ffffff"]
}

fn imported(into: Icon, picture: Bitmap, side: Side, limit: Limit = 24) -> Icon {
  into.after(change(into, fit(picture, side), limit))
}

test "the original is replaced, and the retouches stay" {
  (limit, green, colors) = each((24, "#40c060", 13), (12, "#4cb868", 12))
  rocket = Sample.rocket.icon()
  made = imported(rocket, solid(48, 48, 0x40c060ff), 48, limit: limit)
  expect hexes(made) == (hexes(rocket) + ["#40c060"])[..colors]
  for side in [48, 32, 24] { expect looks(made, side).all(it => it == green) }

  expect looks(made, 16).count(it => it == green) == 224 and made.retouches == rocket.retouches
}

test "the margins and transparent pixels replace the original's too" {
  made = imported(Sample.rocket.icon(), Bitmap(2, 1, (x, _) => u32(255 * x)), 48)
  expect made.large.points().filter(it => made.large.at(it) != clear) == [Point(24, 23)]
}

test "only the pixels that were edited elsewhere become retouches" {
  rocket = Sample.rocket.icon()
  made = imported(rocket, edited_rocket(), 16)
  expect Bitmap.of(made.version(16), made.palette, 1) == edited_rocket()
  expect made.retouched(16).size == 34 and made.palette.colors.size == 13
  for side in [48, 32, 24] { expect made.version(side) == rocket.version(side) }

  expect looks(made.after(some(:release(16, [Point(7, 0)]))), 16)[7] == "#1f1b33"
}

test "of two like swatches, a pixel keeps its own, or gets the first in the palette" {
  purple = Rgb { red: 0x9b, green: 0x6b, blue: 0xf0 }
  var made = Icon.blank("", 32)
  made.apply(:remove_unused_swatch(3))
  for x, ink in [u8(13), 3] {
    made.apply(:set_color(ink, purple))
    made.apply(dot(32, x, 0, ink))
  }

  var picture = Bitmap.of(made.large, made.palette, 1)
  expect imported(made, picture, 32) == made
  picture.set(2, 0, 0x9b6bf0ff)
  expect imported(made, picture, 32).large.drawing()[0].starts_with("d3d.")
}

// A plain model of README.md's rules for an import's colors, which works on their hex numbers.

fn apart(one: Str, other: Str) -> Int {
  [1, 3, 5].sum(at => (channel(one, at) - channel(other, at)).pow(2))
}

fn channel(hex: Str, at: Int) -> Int {
  Int(hex[at..at + 2].parse_digits(16) else panic("not a color"))
}

fn model_nearest(swatches: [Text], hex: Str) -> Text {
  if hex == "" { "" } else { swatches.map(it => (apart(it, hex), copy it)).sorted()[0].1 }
}

// A new icon starts with no swatches.
fn model_swatches(start: [Text], pixels: [Text], limit: Int) -> List<Text> {
  var swatches = start.list()
  groups = pixels.filter(it => it != "").group_by(it => copy it)
  loop {
    missing = groups.keys().filter(it => not swatches.has(it))
    if missing.is_empty() or swatches.size >= limit { return swatches }
    ranked = missing.map(it => {
      distance = if swatches.is_empty() { 1 } else { apart(it, model_nearest(swatches, it)) }
      (-groups[it].size * distance, copy it)
    })

    swatches.push(ranked.sorted()[0].1)
  }
}

// The 27 colors are evenly spaced, so there are many ties.
fn confetti(seed: u32) -> Bitmap {
  var dice = random.new(seed)
  levels = List.filled_by(4 * 64, _ => u8(100 * dice.below(3)))
  pixels = levels.chunks(4).map(it => rgba(it[0], it[1], it[2], it[3] + 55))
  Bitmap(1 + dice.below(8), 8, (x, y) => pixels[8 * y + x])
}

fn hexes_in(fitted: Fitted) -> List<Text> { fitted.pixels.map(it => it.color?.hex() else "") }

test "a new icon has the model's palette and pixels" (seed: u32, limit: Limit) {
  fitted = fit(confetti(seed), 32)
  made = new_icon("", fitted, limit)
  swatches = model_swatches([], hexes_in(fitted), limit)
  expect hexes(made) == if swatches.is_empty() { hexes(Icon.blank("", 32)) } else { copy swatches }
  expect looks(made, 32) == hexes_in(fitted).map(it => model_nearest(swatches, it))
}

// An icon that has retouches at each smaller size, and often has swatches that look alike.
fn worked_on(seed: u32) -> Icon {
  var dice = random.new(seed), made = Icon.blank("", icon.large_sides[seed % 3])
  for ink in 1..=4 {
    made.apply(:set_color(u8(ink), Rgb { red: u8(100 * dice.below(3)), green: 0, blue: 100 }))
  }

  made.apply(icon.repaint(scribbles(made.large.side, seed)))
  for side in made.sides()[1..] {
    points = Grid.blank(side).points().filter(_ => dice.chance(0.2))
    made.apply(:paint(side, points.map(point => Dab { point, ink: u8(dice.below(5)) })))
  }

  made
}

test "a size of this icon gets the model's palette and pixels, and nothing else changes" (
  seed: u32,
  limit: Limit,
  nth: u8,
) {
  was = worked_on(seed)
  side = was.sides()[nth % was.sides().size]
  now = imported(was, confetti(seed), side, limit: limit)
  pixels = hexes_in(fit(confetti(seed), side))
  swatches = model_swatches(hexes(was), pixels, limit)
  (before, after) = (looks(was, side), looks(now, side))
  expect hexes(now) == swatches and after == pixels.map(it => model_nearest(swatches, it))

  var large = was.large, retouches = was.retouches
  for at, point in Grid.blank(side).points() {
    if after[at] == before[at] { continue }
    ink = swatches.find(after[at]).map(place => now.palette.colors.key_at(place)) else clear
    if side == large.side {
      large.set(point, ink)
    } else {
      retouches[icon.Spot { side, point }] = ink
    }
  }

  expect now.large == large and now.retouches == retouches
}

test "a size's own PNG changes nothing, at any scale" (seed: u32, limit: Limit, nth: u8) {
  set_time_limit(120s)
  made = worked_on(seed)
  side = made.sides()[nth % made.sides().size]
  for zoom in zooms {
    file = png_file.encode(Bitmap.of(made.version(side), made.palette, zoom))
    expect imported(made, png_file.decode(file), side, limit: limit) == made
  }
}
