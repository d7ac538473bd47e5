import ./samples { Sample }
import ./sketches { Place, dot }
import ./svg

type AnyInk = u8 where it <= 24

type Edit =
  | draw(Place, Place, AnyInk)
  | retouch(Place, Place, AnyInk)
  | mix(AnyInk, Rgb)
  | remove(AnyInk)
  | replace(AnyInk, AnyInk)

test "a saved icon reads back the same" (name: Text, edits: List<Edit>) {
  var made = Icon.blank(name, 32)
  for step in edits {
    made.apply(match step {
      :draw(x, y, ink) => dot(32, x, y, ink)
      :retouch(x, y, ink) => dot(24, x, y, ink)
      :mix(ink, color) => :set_color(ink, color)
      :remove(ink) => :remove_unused_swatch(ink)
      :replace(ink, other) => :remove_swatch(ink, other)
    })
  }

  expect json.try_decode<Icon>(json.encode(made)) == made
}

const downloaded: Str = embed "samples/rocket.icon.json"

test "a file that the page once saved still opens, and exports at every size" {
  opened = json.decode<Icon>(downloaded)
  expect opened.name == "Rocket" and opened.large == Sample.rocket.icon().large
  expect opened.retouched(16).size == 32
  for side in opened.sides() {
    expect svg.document(opened.version(side), opened.palette, :rects).contains("#ef4b57")
  }
}

test "the last ink reads back" {
  var made = Icon.blank("", 64)
  made.apply(:set_color(24, Rgb { red: 1, green: 2, blue: 3 }))
  made.apply(dot(64, 63, 62, 24))
  expect made.uses(24) and json.try_decode<Icon>(json.encode(made)) == made
}

type Damage = lost_row | short_row | lost_color | bad_hex | capital_hex | unknown_ink | unknown_size

test "a damaged file is refused" {
  var file = IconFile.of(Sample.potion.icon())
  expect file.icon() is not none
  match each(Damage.all) {
    :lost_row => file.rows.truncate(31)
    :short_row => file.rows[3] = "..1"
    :lost_color => file.colors.remove_range(0, 1)
    :bad_hex => file.colors[0].hex = "red"
    :capital_hex => file.colors[0].hex = "#1F1B33"
    :unknown_ink => file.retouches.push(SavedRetouch { side: 16, x: 0, y: 0, ink: 20 })
    :unknown_size => file.retouches.push(SavedRetouch { side: 17, x: 0, y: 0, ink: 1 })
  }

  expect file.icon() is none
}

expect file_stem(" My Rocket/2! ") == "my-rocket-2"
expect file_stem("Café") == "café"
expect file_stem("../") == "icon"
