import test_tabs { BrowserTab, css }
import ./driving { black, blue, choose_size, count_of, drag, open_blank, painted, red }

with test_tabs

// The 16 has two red retouches and an erased one, under an original that's then filled with blue.
fn open_retouched() -> BrowserTab {
  tab = open_blank()
  choose_size(tab, 16)
  tab.click(red)
  drag(tab, [(2, 3), (3, 3)])
  tab.click("Eraser")
  drag(tab, [(0, 0)])
  choose_size(tab, 32)
  tab.click("Fill")
  tab.click(blue)
  drag(tab, [(9, 9)])
  choose_size(tab, 16)
  tab
}

test "retouches outlast a change to the original, and are counted and marked" {
  tab = open_retouched()
  expect painted(tab, red) == "2,3 3,3" and count_of(tab, blue) == 253
  expect tab.texts(css("[role=tab] small")) == ["original", "derived", "3 retouched", "derived"]
  expect tab.attribute(css(".pins"), "d") == "M2 3h.4l-.4 .4zM3 3h.4l-.4 .4zM0 0h.4l-.4 .4z"
  choose_size(tab, 12)
  expect count_of(tab, blue) == 144
}

test "a released pixel follows the original again" {
  tab = open_retouched()
  tab.click("Release")
  drag(tab, [(2, 3)])
  expect painted(tab, red) == "3,3" and count_of(tab, blue) == 254
  expect tab.is_visible("2 pixels stay as retouched, until released.")
  tab.click("Release all")
  expect count_of(tab, blue) == 256 and tab.is_disabled("Release all")
  tab.click("Undo")
  expect painted(tab, red) == "3,3"
}

test "Move cuts off what leaves the board, and leaves the retouches where they are" {
  tab = open_blank()
  drag(tab, [(0, 0), (3, 0)])
  choose_size(tab, 16)
  tab.click(red)
  drag(tab, [(8, 8)])
  choose_size(tab, 32)
  tab.click("Move")
  for (from, to) in [(12, 10), (10, 12)] {
    drag(tab, [(from, 10), (to, 10)])
    expect painted(tab, red, picture: ".day [data-side='16']") == "8,8"
  }

  expect painted(tab, black) == "2,0 3,0"
  for _ in 0..2 { tab.click("Undo") }

  expect painted(tab, black) == "0,0 1,0 2,0 3,0"
}

test "a tool that doesn't suit a size gives way to the brush" {
  tab = open_blank()
  expect tab.is_disabled("Release")
  tab.click("Move")
  choose_size(tab, 16)
  expect tab.is_disabled("Move") and tab.attribute("Brush", "aria-pressed") == "true"
  drag(tab, [(1, 1), (2, 1)])
  expect painted(tab, black) == "1,1 2,1"
}

test "the comparison shows a plain shrink, the derived size and the retouched one" {
  tab = open_blank()
  drag(tab, [(4, 6), (7, 6)])
  choose_size(tab, 16)
  drag(tab, [(9, 9)])
  tab.click("Compare")

  // The line covers half of each of two cells.
  expect tab.count(css("#blurred .enlarged rect")) == 2
  expect tab.attribute(css("#blurred .enlarged [x='2'][y='3']"), "fill") == "{black}7f"
  expect painted(tab, black, picture: "#derived .enlarged") == "2,3 3,3"
  expect painted(tab, black, picture: "#retouched .enlarged") == "2,3 3,3 9,9"
}
