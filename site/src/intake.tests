import test_tabs { BrowserTab, css, open_tab }
import ./driving { painted }
import ./rules/bitmap { Bitmap }
import ./rules/pictures { flag, halves, nearly_white, solid }
import ./rules/png_file

with test_tabs

const accept = css("dialog[aria-label=Import] .primary")

fn choose_file(tab: BrowserTab, name: Str, body: [u8]) {
  tab.add_file(name, "image/png", body)
  tab.type(css("input[accept*=png]"), name)
}

fn open_with(picture: Bitmap, name: Str = "a.png") -> BrowserTab {
  tab = open_tab("/")
  choose_file(tab, name, png_file.encode(picture))
  tab
}

// The first and last of the board's pixels that have a color, and how many do.
fn extent(tab: BrowserTab, color: Str, picture: Str = "#board") -> Text {
  text = painted(tab, color, picture: picture)
  points = text.split(' ').list()
  "{points[0]} to {points[points.size - 1]}: {points.size}"
}

fn swatch_count(tab: BrowserTab) -> Int { tab.count(css(".swatch[aria-label^='#']")) }

fn findings(tab: BrowserTab) -> List<Text> { tab.texts(css(".outcome p")) }

test "case 1: a picture is previewed, and then becomes a new icon in one step" {
  tab = open_with(flag(), name: "flag.png")
  expect tab.texts(css("dialog figcaption"))
    == ["flag.png, 21 × 10", "32 px", "24 px", "16 px", "12 px"]
  expect tab.texts(css(".colors li")) == ["#008080", "#ffcc00"]
  expect extent(tab, "#008080", picture: ".outcome [data-side='32']") == "5,11 to 18,20: 140"
  expect findings(tab) == ["It fits without shrinking.", "Every color was kept."]
  expect tab.stored(:local, "icon") is none

  tab.click(accept)
  expect tab.value("Name") == "flag" and swatch_count(tab) == 2
  expect extent(tab, "#008080") == "5,11 to 18,20: 140"
  expect extent(tab, "#ffcc00") == "19,11 to 25,20: 70"
  tab.click("Undo")
  expect tab.value("Name") == "Rocket" and tab.is_disabled("Undo")
}

test "case 2: a large picture starts at 64 px, and another size can be picked" {
  tab = open_with(halves())
  expect findings(tab)[0] == "It was shrunk to 64 × 32, which can lose fine lines."
  tab.click("32 × 32")
  tab.click(accept)
  expect extent(tab, "#0000ff") == "16,8 to 31,23: 256"
}

test "case 3: a lower limit loses colors, and the dialog says so" {
  tab = open_with(nearly_white())
  expect tab.value("Most colors") == "24"
  tab.type("Most colors", "2")
  expect findings(tab)[1] == "Colors were lost: 1 became the nearest in the palette."
  tab.click(accept)
  expect extent(tab, "#ffffff") == "4,0 to 31,31: 1020" and swatch_count(tab) == 2
}

test "a new icon only replaces work after asking, and a no leaves the dialog open" {
  tab = open_tab("/")
  tab.click("Add a color")
  work = tab.stored(:local, "icon")
  choose_file(tab, "flag.png", png_file.encode(flag()))
  tab.click(accept)
  tab.click(css("dialog.confirm button", text: "Cancel"))
  expect tab.stored(:local, "icon") == work
  tab.click(accept)
  tab.click("Replace")
  expect tab.value("Name") == "flag" and tab.count(css("dialog")) == 0
}

// One black row of 2,049 pixels.
const too_wide: [u8] = embed "rules/samples/too_wide.png"

test "case 8: a file is refused with its reason, and nothing changes" {
  (body, reason): (List<u8>, Str) = each(
    ("Some notes".bytes.list(), "isn't a readable PNG."),
    (png_file.encode(flag())[..40].list(), "isn't a readable PNG."),
    (too_wide.list(), "is too large: it's over 2,048 pixels wide or high."),
  )
  tab = open_tab("/")
  choose_file(tab, "a.png", body)
  expect tab.is_visible("a.png {reason}") and tab.count(css("dialog")) == 0
  expect tab.stored(:local, "icon") is none and tab.is_disabled("Undo")
}

test "case 8: the widest picture gives one row" {
  tab = open_with(solid(2048, 1, 0x000000ff))
  tab.click(accept)
  expect extent(tab, "#000000") == "0,31 to 63,31: 64"
}
