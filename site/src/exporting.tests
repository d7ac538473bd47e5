import test_tabs { BrowserTab, css, open_tab }
import ./driving { choose_size, click_each, drag, open_blank, red, tab_back_to }
import ./rules/bitmap { Bitmap }
import ./rules/ico_file
import ./rules/png_file
import ./rules/samples { Sample }

with test_tabs

// A black bar that's 6 by 2, with a red retouch at 16 px.
fn open_export() -> BrowserTab {
  tab = open_blank()
  tab.click("Box")
  drag(tab, [(2, 4), (7, 5)])
  choose_size(tab, 16)
  tab.click(red)
  drag(tab, [(9, 8)])
  tab.type("Name", "Minus Sign")
  tab.click("Export")
  tab
}

test "the open size is exported with its retouches, and the figures describe that file" {
  tab = open_export()
  tab.click("Download 16 px")
  file = tab.downloads()[0]
  expect file.name == "minus-sign-16.svg"
  expect file.text().lines()[1..] == [
    `<g fill="#1f1b33">`,
    `<rect x="1" y="2" width="3" height="1"/>`,
    "</g>",
    `<g fill="#ef4b57">`,
    `<rect x="9" y="8" width="1" height="1"/>`,
    "</g>",
    "</svg>",
  ]
  expect tab.texts(css("dialog figcaption")) == ["4 pixels in 2 rectangles, {file.body.size} bytes"]
  expect tab.has_text(css(".source"), `<rect x="9" y="8" width="1" height="1"/>`)
}

test "another size is exported as paths" {
  tab = open_export()
  tab.click("32 × 32")
  tab.click("A <path> per color")
  tab.click("Download 32 px")
  expect tab.downloads()[0].text().lines()[1..]
    == [`<path fill="#1f1b33" d="M2 4h6v2h-6z"/>`, "</svg>"]
}

test "every size is downloaded at once" {
  tab = open_export()
  tab.click("Download every size")
  files = tab.downloads()
  expect files.size == 4
  for index, side in [32, 24, 16, 12] {
    expect files[index].name == "minus-sign-{side}.svg"
    expect files[index].text().contains("viewBox=\"0 0 {side} {side}\"")
  }
}

test "an empty size says so" {
  tab = open_blank()
  tab.click("Export")
  expect tab.is_visible("Nothing is drawn at this size yet.")
  tab.click("Close")
  expect tab.count(css("dialog")) == 0
}

test "a PNG has a solid square for each pixel, retouches included" {
  (zoom, name) =
    each((1, "minus-sign-16.png"), (2, "minus-sign-16@2x.png"), (4, "minus-sign-16@4x.png"))
  tab = open_export()
  tab.click("PNG")
  tab.click(css("dialog button", text: "{zoom}×"))
  expect tab.texts(css(".source p")) == ["{name} is {16 * zoom} pixels square."]
  tab.click("Download 16 px")
  file = tab.downloads()[0]
  expect file.name == name
  expect png_file.decode(file.body) == Bitmap(16 * zoom, 16 * zoom, (x, y) => {
    match (x / zoom, y / zoom) {
      (1..=3, 2) => 0x1f1b33ff
      (9, 8) => 0xef4b57ff
      else => 0
    }
  })
}

test "every size is downloaded as a PNG, at the chosen scale" {
  tab = open_tab("/")
  click_each(tab, ["Export", "PNG", "4×", "Download every size"])
  (files, rocket) = (tab.downloads(), Sample.rocket.icon())
  expect files.size == 4
  for index, side in [48, 32, 24, 16] {
    expect files[index].name == "rocket-{side}@4x.png"
    expect png_file.decode(files[index].body) == Bitmap.of(rocket.version(side), rocket.palette, 4)
  }
}

test "the ICO is one file, which is named after the icon" {
  tab = open_tab("/")
  click_each(tab, ["Export", "PNG", "4×", "ICO", "Download ICO"])
  expect tab.texts(css("dialog p")) == ["rocket.ico holds every size: 48, 32, 24, 16 px."]
  expect tab.downloads().map(file => file.name) == ["rocket.ico"]
  expect tab.downloads()[0].body == ico_file.encode(Sample.rocket.icon())
}

test "if the name has no letter or digit, each file is named icon" {
  tab = open_blank()
  tab.type("Name", "!?")
  click_each(tab, ["Save as a file", "Export", "Download 32 px", "PNG"])
  tab.click(css("dialog button", text: "2×"))
  click_each(tab, ["Download 32 px", "ICO", "Download ICO"])
  expect tab.downloads().map(file => file.name)
    == ["icon.icon.json", "icon-32.svg", "icon-32@2x.png", "icon.ico"]
}

test "the dialog works by keyboard, and choosing a format leaves the focus there" {
  tab = open_tab("/")
  tab.press("x")
  for format in ["ICO", "PNG"] {
    tab_back_to(tab, format)
    tab.press("space")
  }

  expect tab.is_focused("PNG")
  for key in ["tab", "space", "tab", "enter"] { tab.press(key) }

  expect tab.downloads().map(file => file.name) == ["rocket.ico"]
}
