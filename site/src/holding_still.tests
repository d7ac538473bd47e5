import test_tabs { BoundingBox, BrowserTab, css, open_tab, wait }
import ./driving {
  Pointer, board, click_each, lift, pixels_of, put_down, slide_to, start_from, swatches,
}
import ./rules/grid { Point }

with test_tabs

fn scroll_to_end(tab: BrowserTab) { tab.scroll_by(css(".checks"), 0.0, 5000.0) }

// Where a pixel of the Rocket's board is in the window.
fn center_of(place: BoundingBox, x: Int, y: Int) -> (F64, F64) {
  (place.x + (F64(x) + 0.5) * place.width / 48.0, place.y + (F64(y) + 0.5) * place.height / 48.0)
}

fn opaque_pixels(tab: BrowserTab) -> List<Point> {
  swatches(tab).flat_map(color => pixels_of(tab, color))
}

test "at the end of a tablet's page, a straight stroke erases just its row" {
  set_time_limit(120s)
  pointer = each(Pointer.all)
  tab = open_tab("/")
  tab.resize(820, 1180)
  tab.click("Eraser")
  scroll_to_end(tab)
  (pixels, place) = (opaque_pixels(tab), tab.bounding_box(board))
  (left, y) = center_of(place, 8, 28)
  put_down(tab, pointer, left, y)
  for column in [16, 24, 32, 39] { slide_to(tab, pointer, center_of(place, column, 28).0, y) }

  lift(tab, pointer)
  kept = Set.of(opaque_pixels(tab))
  erased = pixels.filter(it => not kept.has(it))
  expect erased.sorted_by(it => it.x) == List.filled_by(30, index => Point(9 + index, 28))
  expect place.y < -300.0 and tab.bounding_box(board) == place
}

// All that can happen on the page between a press and its release.
type Upset = fewer_marks | more_marks | first_retouch | pick | name_saved | wheel | keys | palm

fn prepare(tab: BrowserTab, upset: Upset) {
  match upset {
    :fewer_marks => tab.click("Move")
    :more_marks => click_each(tab, ["Mirror left and right", "Mirror top and bottom"])
    :first_retouch => {
      start_from(tab, "Blank, 64 × 64")
      tab.click("Fill")
      tab.press("2")
    }
    :pick => tab.click("Pick")
    :name_saved => {
      tab.store(:local, "icon", "unreadable")
      tab.reload()
      tab.type("Name", "Mine")
    }
    :wheel | :keys | :palm => {}
  }
}

fn cause(tab: BrowserTab, upset: Upset) {
  match upset {
    :wheel => tab.scroll_by(css("html"), 0.0, -200.0)
    :keys => for key in ["pageup", "home", "tab"] { tab.press(key) }
    :palm => {
      tab.finger_down(css(".tools h2", text: "Tools"), 5.0, 5.0, finger: 2)
      tab.finger_move(css(".tools h2", text: "Tools"), 5.0, 150.0, finger: 2)
    }
    else => {}
  }
}

test "whatever happens during a stroke, the board stays where it was pressed" {
  set_time_limit(300s)
  (upset, (width, height)) = (each(Upset.all), each((500, 1500), (700, 1100), (1100, 700)))
  pointer: Pointer = if upset == :palm { :finger } else { :mouse }
  tab = open_tab("/")
  tab.resize(width, height)
  prepare(tab, upset)
  scroll_to_end(tab)
  place = tab.bounding_box(board)
  (x, y) = center_of(place, 3, 47)
  put_down(tab, pointer, x, y)
  expect tab.bounding_box(board) == place
  cause(tab, upset)
  (right, up) = center_of(place, 45, 45)
  slide_to(tab, pointer, right, up)
  wait(500ms)
  expect tab.bounding_box(board) == place
}
