import test_tabs { css, open_tab }
import ./driving {
  black, board, choose_png, choose_size, click_each, count_of, drag, open_blank, painted, pixels_of,
  point_at, red, start_from, white, yellow,
}
import ./rules/pictures { halves }
import ./rules/png_file
import ./rules/sketches { inset_box }

with test_tabs

test "the first visit shows a rocket at four sizes" {
  tab = open_tab("/")
  expect tab.texts(css("[role=tab] strong")) == ["48 px", "32 px", "24 px", "16 px"]
  expect tab.attribute(board, "viewBox") == "0 0 48 48"
  expect count_of(tab, yellow) == 28
}

test "the example in README.md goes as it says" {
  tab = open_blank()
  tab.type("Name", "Tile")
  tab.click("Box")
  drag(tab, [(4, 4), (27, 27)])
  click_each(tab, [red, "Fill"])
  drag(tab, [(16, 16)])
  choose_size(tab, 16)
  expect pixels_of(tab, black) == inset_box(16, 2) and count_of(tab, red) == 100

  click_each(tab, [white, "Brush"])
  drag(tab, [(4, 4)])
  expect painted(tab, white) == "4,4" and tab.is_visible("1 retouched")
  expect tab.texts(css(".flaws-stray li")) == ["At 4, 4 Fix"]
  click_each(tab, ["Export", "Download 16 px"])
  expect tab.texts(css("dialog figcaption")) == ["144 pixels in 9 rectangles, 568 bytes"]
  expect tab.downloads().map(file => file.name) == ["tile-16.svg"]
}

test "the board and both previews show the same derived pixels" {
  tab = open_tab("/")
  choose_size(tab, 24)
  picture = each("#board", ".day [data-side='24']", ".night [data-side='24']")
  expect painted(tab, yellow, picture: picture) == "11,19 12,19 11,20 12,20 11,21 12,21"
}

test "the previews are at their real size, or twice that" {
  tab = open_tab("/")
  expect tab.attribute(css(".night [data-side='16']"), "width") == "16"
  tab.click("2×")
  expect tab.attribute(css(".night [data-side='16']"), "width") == "32"
}

test "the page fits each screen, and the board holds still while it's retouched" {
  set_time_limit(120s)
  (width, height) = each((340, 700), (390, 800), (800, 1000), (980, 640))
  tab = open_tab("/")
  tab.resize(width, height)
  start_from(tab, "Blank, 64 × 64")
  tab.press("2")
  tab.press("f")
  point_at(tab, 1, 1)
  before = tab.bounding_box(board)
  drag(tab, [(1, 1)])
  expect tab.is_visible("2304 retouched") and tab.bounding_box(board) == before
  expect before.width == before.height and not tab.overflows_horizontally(css("html"))
}

test "on a phone, Import and Export open with their title and their main button in sight" {
  set_time_limit(120s)
  tab = open_tab("/")
  tab.resize(340, 700)
  choose_png(tab, "{"long".repeat(20)}.png", png_file.encode(halves()))
  for is_exporting in [false, true] {
    if is_exporting { tab.click("Export") }
    button = tab.bounding_box(css("dialog .primary"))
    expect tab.bounding_box(css("dialog h2")).y > 0.0 and button.y + button.height < 700.0
    expect not tab.overflows_horizontally(css("dialog"))
    tab.click(css("dialog .primary"))
  }
}

test "random use breaks nothing" {
  set_time_limit(120s)
  open_tab("/").run_random_steps(80)
}
