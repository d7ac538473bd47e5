import test_tabs { BrowserTab, css, open_tab }
import ./driving {
  accept_import, accept_removal, ask_to_remove, blue, board, choose_png, choose_replacement,
  choose_size, chosen_color, click_each, count_of, drag, green, open_blank, open_new, painted,
  purple, red, slate, swatches, white,
}
import ./rules/bitmap { Bitmap }
import ./rules/pictures { flag }
import ./rules/png_file

with test_tabs

fn open_imported(picture: Bitmap) -> BrowserTab {
  tab = open_tab("/")
  choose_png(tab, "a.png", png_file.encode(picture))
  tab.click(accept_import)
  tab
}

fn expect_question(tab: BrowserTab, pixels: Str, choice: Str) {
  expect tab.texts(css("dialog p")) == ["The original has {pixels} of this color."]
  expect tab.texts(css("dialog input:checked ~ .hex")) == [choice]
}

test "a color's pixels go to the nearest swatch, as one step" {
  set_time_limit(120s)
  tab = open_tab("/")
  (colors, pixels) = (swatches(tab), painted(tab, slate))
  ask_to_remove(tab, slate)
  expect_question(tab, "30 pixels", blue)
  expect tab.texts(css("dialog label")) == ["Transparent"] + colors.filter(it => it != slate)

  tab.click(accept_removal)
  expect swatches(tab) == colors.filter(it => it != slate) and count_of(tab, blue) == 59
  tab.click("Undo")
  expect swatches(tab) == colors and colors[3] == slate and tab.is_disabled("Undo")
  expect painted(tab, slate) == pixels and count_of(tab, blue) == 29
  tab.click("Redo")
  expect swatches(tab).size == 11 and count_of(tab, blue) == 59
  drag(tab, [(0, 0)])
  expect painted(tab, blue).starts_with("0,0 ")
}

test "canceling changes nothing, and the next question starts afresh" {
  tab = open_tab("/")
  ask_to_remove(tab, slate)
  choose_replacement(tab, red)
  way = each("Cancel", "Close", "escape")
  if way == "escape" { tab.press(way) } else { tab.click(way) }
  expect tab.count(css("dialog")) == 0 and tab.attribute(slate, "aria-pressed") == "true"
  expect tab.stored(:local, "icon") is none and tab.is_disabled("Undo")
  tab.click("Remove this color")
  expect_question(tab, "30 pixels", blue)
}

test "she can choose another swatch, and an unused color goes without a question" {
  tab = open_new("Example: Potion")
  ask_to_remove(tab, "#b02a4f")
  expect_question(tab, "73 pixels", "#8a5a44")
  choose_replacement(tab, red)
  tab.click(accept_removal)
  expect count_of(tab, red) == 206
  ask_to_remove(tab, green)
  expect tab.count(css("dialog")) == 0 and swatches(tab).size == 10
}

test "the original changes whichever size is open, and whatever the mirrors" {
  tab = open_new("Example: Mushroom")
  choose_size(tab, 16)
  click_each(tab, ["Mirror left and right", "Mirror top and bottom"])
  ask_to_remove(tab, "#c9d1e3")
  expect_question(tab, "36 pixels", "#8fe0f5")
  choose_replacement(tab, white)
  tab.click(accept_removal)
  expect tab.attribute(board, "viewBox") == "0 0 16 16" and tab.is_disabled("Release all")
  if each(false, true) { tab.reload() }
  choose_size(tab, 32)
  expect count_of(tab, white) == 148 and swatches(tab).size == 11
}

test "a color can give way to Transparent, but the last one stays" {
  tab = open_imported(flag())
  pixels = painted(tab, "#ffcc00")
  ask_to_remove(tab, "#008080")
  choose_replacement(tab, "Transparent")
  tab.click(accept_removal)
  expect tab.count(css("#board .pixels path")) == 1 and painted(tab, "#ffcc00") == pixels
  expect count_of(tab, "#ffcc00") == 70 and pixels.starts_with("19,11 ")
  expect pixels.ends_with(" 25,20") and tab.attribute("Transparent", "aria-pressed") == "true"
  tab.click("#ffcc00")
  expect swatches(tab) == ["#ffcc00"] and tab.is_disabled("Remove this color")
  expect tab.has_text(css("[aria-label=Palette]"), "The last color can't be removed.")
}

test "of two swatches that are as near, the lower hex number is suggested" {
  tab = open_imported(Bitmap(3, 1, (x, _) => u32(0x303030ff - 0x10101000 * x)))
  ask_to_remove(tab, "#202020")
  expect_question(tab, "1 pixel", "#101010")
  tab.click(accept_removal)
  expect painted(tab, "#303030") == "14,15" and painted(tab, "#101010") == "15,15 16,15"
}

test "a swatch that looks the same keeps its pixels" {
  tab = open_blank()
  for place in [2, 5] {
    tab.click("Add a color")
    drag(tab, [(place, place)])
  }

  tab.click("Remove this color")
  expect_question(tab, "1 pixel", purple)
  choose_replacement(tab, white)
  tab.click(accept_removal)
  expect painted(tab, white) == "5,5" and painted(tab, purple) == "2,2" and swatches(tab).size == 13
}

test "a color that retouches use too stays until they're released or repainted" {
  set_time_limit(120s)
  tab = open_blank()
  tab.click(red)
  for side in [32, 24, 12] {
    choose_size(tab, side)
    drag(tab, [(3, 3)])
  }

  expect tab.is_disabled("Remove this color")
  expect tab.has_text(css("[aria-label=Palette]"), "repaint its retouches at 24 px and 12 px.")
  tab.click("Release all")
  expect tab.is_disabled("Remove this color")
  choose_size(tab, 24)
  tab.click(white)
  drag(tab, [(3, 3)])
  ask_to_remove(tab, red)
  tab.click(accept_removal)
  expect not swatches(tab).has(red) and painted(tab, white) == "3,3"
}

test "a dropped picture's dialog replaces the question" {
  tab = open_tab("/")
  tab.add_file("flag.png", "image/png", png_file.encode(flag()))
  ask_to_remove(tab, slate)
  tab.drop_files(css("dialog"), ["flag.png"])
  expect tab.texts(css("dialog h2")) == ["Import a picture"]
  tab.click("Cancel")
  expect tab.count(css("dialog")) == 0 and tab.stored(:local, "icon") is none
}

test "the question works by keyboard, and leaves the focus on her choice" {
  (keys, choice): (List<Text>, Str) = each(
    ([], blue),
    (["left", "up", "left"], "#b02a4f"),
    (["right", "down", "right", "right"], "Transparent"),
  )
  tab = open_tab("/")
  tab.click(slate)
  tab.press_in("Remove this color", "enter")
  tab.press("escape")
  expect tab.is_focused("Remove this color")
  tab.press("space")
  for key in keys { tab.press(key) }

  if each(false, true) {
    for _ in 0..2 { tab.press("tab") }
  }

  tab.press("enter")
  expect swatches(tab).size == 11 and tab.is_focused(css(".swatch[aria-pressed=true]"))
  expect chosen_color(tab) == choice
}

test "on a phone, a full palette's question shows its count, its choice and its button" {
  set_time_limit(120s)
  tab = open_imported(Bitmap(24, 1, (x, _) => u32(0x0a0a0a00 * x + 0xff)))
  tab.resize(340, 700)
  ask_to_remove(tab, each("#000000", "#e6e6e6"))
  (choice, button) = (tab.bounding_box(css("dialog :checked")), tab.bounding_box(accept_removal))
  expect tab.bounding_box(css("dialog p")).y > 0.0 and choice.y + choice.height < button.y
  expect button.y + button.height < 700.0 and not tab.overflows_horizontally(css("dialog"))
  choose_replacement(tab, "Transparent")
  tab.click(accept_removal)
  expect swatches(tab).size == 23
}
