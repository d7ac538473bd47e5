import test_tabs { css, open_tab }
import ./driving {
  board, choose_png, choose_size, count_of, drag, painted, point_at, start_from, yellow,
}
import ./rules/pictures { halves }
import ./rules/png_file

with test_tabs

test "the first visit shows a rocket at four sizes" {
  tab = open_tab("/")
  expect tab.texts(css("[role=tab] strong")) == ["48 px", "32 px", "24 px", "16 px"]
  expect tab.attribute(board, "viewBox") == "0 0 48 48"
  expect count_of(tab, yellow) == 28
}

test "the board and both previews show the same derived pixels" {
  tab = open_tab("/")
  choose_size(tab, 24)
  picture = each("#board", ".day [data-side='24']", ".night [data-side='24']")
  expect painted(tab, yellow, picture: picture) == "11,19 12,19 11,20 12,20 11,21 12,21"
}

test "the previews are at their real size, or twice that" {
  tab = open_tab("/")
  expect tab.attribute(css(".night [data-side='16']"), "width") == "16"
  tab.click("2×")
  expect tab.attribute(css(".night [data-side='16']"), "width") == "32"
}

test "the page fits each screen, and the board holds still while it's retouched" {
  set_time_limit(120s)
  (width, height) = each((340, 700), (390, 800), (800, 1000), (980, 640))
  tab = open_tab("/")
  tab.resize(width, height)
  start_from(tab, "Blank, 64 × 64")
  tab.press("2")
  tab.press("f")
  point_at(tab, 1, 1)
  before = tab.bounding_box(board)
  drag(tab, [(1, 1)])
  expect tab.is_visible("2304 retouched") and tab.bounding_box(board) == before
  expect before.width == before.height and not tab.overflows_horizontally(css("html"))
}

test "on a phone, Import and Export open with their title and their main button in sight" {
  set_time_limit(120s)
  tab = open_tab("/")
  tab.resize(340, 700)
  choose_png(tab, "{"long".repeat(20)}.png", png_file.encode(halves()))
  for is_exporting in [false, true] {
    if is_exporting { tab.click("Export") }
    button = tab.bounding_box(css("dialog .primary"))
    expect tab.bounding_box(css("dialog h2")).y > 0.0 and button.y + button.height < 700.0
    expect not tab.overflows_horizontally(css("dialog"))
    tab.click(css("dialog .primary"))
  }
}

test "random use breaks nothing" {
  set_time_limit(120s)
  open_tab("/").run_random_steps(80)
}
