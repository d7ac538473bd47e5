import test_tabs { BrowserTab, css, open_tab }
import ./driving {
  accept_import, black, board, choose_png, choose_size, click_each, painted, pixels_of, swatches,
  tab_back_to, white,
}
import ./rules/bitmap { Bitmap }
import ./rules/pictures { edited_rocket, flag, halves, nearly_white, solid }
import ./rules/png_file
import ./rules/sketches { extent_of }

with test_tabs

fn open_with(picture: Bitmap, name: Str = "a.png") -> BrowserTab {
  tab = open_tab("/")
  choose_png(tab, name, png_file.encode(picture))
  tab
}

fn extent(tab: BrowserTab, color: Str, picture: Str = "#board") -> Text {
  extent_of(pixels_of(tab, color, picture: picture))
}

fn findings(tab: BrowserTab) -> List<Text> { tab.texts(css(".outcome p")) }

test "a picture is previewed, and then becomes a new icon in one step" {
  tab = open_with(flag(), name: "flag.png")
  expect tab.texts(css("dialog figcaption"))
    == ["flag.png, 21 × 10", "32 px", "24 px", "16 px", "12 px"]
  expect tab.texts(css(".colors li")) == ["#008080", "#ffcc00"]
  expect extent(tab, "#008080", picture: ".outcome [data-side='32']") == "5,11 to 18,20: 140"
  expect findings(tab) == ["It fits without shrinking.", "Every color was kept."]
  expect tab.stored(:local, "icon") is none

  tab.click(accept_import)
  expect tab.value("Name") == "flag" and swatches(tab).size == 2
  expect extent(tab, "#008080") == "5,11 to 18,20: 140"
  expect extent(tab, "#ffcc00") == "19,11 to 25,20: 70"
  tab.click("Undo")
  expect tab.value("Name") == "Rocket" and tab.is_disabled("Undo")
}

test "a large picture starts at 64 px, and another size can be picked" {
  tab = open_with(halves())
  expect findings(tab)[0] == "It was shrunk to 64 × 32, which can lose fine lines."
  tab.click("32 × 32")
  tab.click(accept_import)
  expect extent(tab, "#0000ff") == "16,8 to 31,23: 256"
}

test "a lower limit loses colors, and the dialog says so" {
  tab = open_with(nearly_white())
  expect tab.value("Most colors") == "24"
  tab.type("Most colors", "2")
  expect findings(tab)[1] == "Colors were lost: 1 became the nearest in the palette."
  tab.click(accept_import)
  expect extent(tab, "#ffffff") == "4,0 to 31,31: 1020" and swatches(tab).size == 2
}

test "a new icon only replaces work after asking, and a no leaves the dialog open" {
  tab = open_tab("/")
  tab.click("Add a color")
  work = tab.stored(:local, "icon")
  choose_png(tab, "flag.png", png_file.encode(flag()))
  tab.click(accept_import)
  tab.click(css("dialog.confirm button", text: "Cancel"))
  expect tab.stored(:local, "icon") == work
  tab.click(accept_import)
  tab.click("Replace")
  expect tab.value("Name") == "flag" and tab.count(css("dialog")) == 0
}

fn retouch_counts(tab: BrowserTab) -> Text { tab.texts(css("[role=tab] small"))[1..].join(", ") }

test "the original is replaced, and one Undo brings it back with its colors" {
  (limit, shade, colors) = each(("24", "#40c060", 13), ("12", "#4cb868", 12))
  tab = open_with(solid(48, 48, 0x40c060ff))
  outline = painted(tab, black)
  tab.click("Original")
  tab.type("Most colors", limit)
  expect tab.count(css(".colors li")) == colors
  tab.click(accept_import)
  expect extent(tab, shade) == "0,0 to 47,47: 2304" and swatches(tab).size == colors
  expect extent(tab, shade, picture: ".day [data-side='16']") == "0,0 to 15,15: 224"
  tab.click("Undo")
  expect painted(tab, black) == outline and swatches(tab).size == 12 and tab.is_disabled("Undo")
}

test "canceling an import changes nothing" {
  tab = open_with(solid(48, 48, 0x40c060ff))
  tab.click("Original")
  if each(false, true) { tab.click("Cancel") } else { tab.press("escape") }
  expect tab.count(css("dialog")) == 0 and swatches(tab).size == 12
  expect tab.stored(:local, "icon") is none and tab.is_disabled("Undo")
}

test "the limit goes down to 1 for a new icon, or else to the colors that this one has" {
  tab = open_with(flag())
  tab.type("Most colors", "1")
  tab.click("Original")
  expect tab.attribute("Most colors", "min") == "12" and tab.value("Most colors") == "12"
  tab.click("48 × 48")
  expect tab.attribute("Most colors", "min") == "1" and tab.value("Most colors") == "1"
}

test "a size that was edited elsewhere gains two retouches, whatever the mirrors" {
  tab = open_tab("/")
  tab.click("Mirror left and right")
  choose_png(tab, "a.png", png_file.encode(edited_rocket()))
  tab.click(css("dialog button", text: "16 px"))
  tab.click(accept_import)
  expect painted(tab, "#008080") == "0,0" and painted(tab, white).starts_with("7,1 ")
  expect retouch_counts(tab) == "derived, derived, 34 retouched" and swatches(tab).size == 13
}

test "a size's own PNG adds no retouch, and no step to undo" {
  tab = open_tab("/")
  choose_size(tab, 24)
  click_each(tab, ["Export", "PNG", "4×", "Download 24 px", "Close"])
  file = tab.downloads()[0]
  choose_png(tab, file.name, file.body)
  expect tab.is_visible("rocket-24@4x.png, 96 × 96")
  tab.click(css("dialog button", text: "24 px"))
  tab.click(accept_import)
  expect retouch_counts(tab) == "derived, derived, 32 retouched" and tab.is_disabled("Undo")
  expect tab.count(css("dialog")) == 0
}

// One black row of 2,049 pixels.
const too_wide: [u8] = embed "rules/samples/too_wide.png"

test "a file is refused with its reason, and nothing changes" {
  (body, reason): (List<u8>, Str) = each(
    ("Some notes".bytes.list(), "isn't a readable PNG."),
    (png_file.encode(flag())[..40].list(), "isn't a readable PNG."),
    (too_wide.list(), "is too large: it's over 2,048 pixels wide or high."),
  )
  tab = open_tab("/")
  choose_png(tab, "a.png", body)
  expect tab.is_visible("a.png {reason}") and tab.count(css("dialog")) == 0
  expect tab.stored(:local, "icon") is none and tab.is_disabled("Undo")
}

test "the widest picture is accepted, and gives one row" {
  tab = open_with(solid(2048, 1, 0x000000ff))
  tab.click(accept_import)
  expect extent(tab, "#000000") == "0,31 to 63,31: 64"
}

test "a file can be dropped on the page, even while another dialog or picture is open" {
  tab = open_tab("/")
  tab.add_file("flag.png", "image/png", png_file.encode(flag()))
  tab.add_file("halves.png", "image/png", png_file.encode(halves()))
  is_exporting = each(false, true)
  if is_exporting { tab.click("Export") }
  tab.drop_files(if is_exporting { css("dialog") } else { board }, ["flag.png"])
  tab.click("Original")
  tab.drop_files(css("dialog"), ["halves.png", "flag.png"])
  tab.click(accept_import)
  expect tab.value("Name") == "halves" and extent(tab, "#0000ff") == "32,16 to 63,47: 1024"
}

test "a dropped file that's refused leaves the open dialog as it was" {
  tab = open_tab("/")
  tab.add_file("a.txt", "text/plain", "Some notes".bytes)
  tab.click("Help")
  tab.drop_files(css("dialog"), ["a.txt"])
  expect tab.is_visible("a.txt isn't a readable PNG.")
  expect tab.texts(css("dialog h2")) == ["How it works"]
}

test "a dropped picture withdraws a question about replacing the icon with something else" {
  tab = open_tab("/")
  tab.click("Add a color")
  choose_png(tab, "flag.png", png_file.encode(flag()))
  labels: List<Text> = each([accept_import], ["Cancel", "New", "Example: Potion"])
  click_each(tab, labels)
  tab.drop_files(css("dialog.confirm"), ["flag.png"])
  expect tab.count(css("dialog.confirm")) == 0 and tab.is_visible("flag.png, 21 × 10")
}

test "a color that's on trial is kept before a dropped picture is matched to the palette" {
  tab = open_tab("/")
  tab.add_file("flag.png", "image/png", png_file.encode(flag()))
  tab.type("Change this color", "#008080")
  tab.drop_files(board, ["flag.png"])
  tab.click("Original")
  tab.click(accept_import)
  expect swatches(tab).size == 13 and extent(tab, "#008080") == "13,19 to 26,28: 140"
}

test "the dialog works by keyboard" {
  tab = open_with(flag())
  tab_back_to(tab, "Most colors")
  for key in ["home", "right"] { tab.press(key) }

  expect tab.value("Most colors") == "2"
  tab_back_to(tab, "Original")
  tab.press("space")
  for _ in 0..6 { tab.press("tab") }

  tab.press("enter")
  expect tab.value("Name") == "Rocket" and swatches(tab).size == 12 and painted(tab, black) == ""
}
