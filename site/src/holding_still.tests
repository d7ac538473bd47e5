import test_tabs { BoundingBox, BrowserTab, css, open_tab }
import ./driving { Pointer, board, lift, painted, put_down, slide_to, swatches }

with test_tabs

fn scroll_to_end(tab: BrowserTab) { tab.scroll_by(css(".checks"), 0.0, 5000.0) }

// Where a pixel of the Rocket's board is in the window.
fn center_of(place: BoundingBox, x: Int, y: Int) -> (F64, F64) {
  (place.x + (F64(x) + 0.5) * place.width / 48.0, place.y + (F64(y) + 0.5) * place.height / 48.0)
}

fn opaque_pixels(tab: BrowserTab) -> List<Text> {
  swatches(tab).flat_map(color => painted(tab, color).words().map(it => it.utf8_lossy()))
}

test "case 4: at the end of a tablet's page, a straight stroke erases just its row" {
  set_time_limit(120s)
  pointer = each(Pointer.all)
  tab = open_tab("/")
  tab.resize(820, 1180)
  tab.click("Eraser")
  scroll_to_end(tab)
  (pixels, place) = (opaque_pixels(tab), tab.bounding_box(board))
  (left, y) = center_of(place, 8, 28)
  put_down(tab, pointer, left, y)
  for column in [16, 24, 32, 39] { slide_to(tab, pointer, center_of(place, column, 28).0, y) }

  lift(tab, pointer)
  kept = Set.of(opaque_pixels(tab))
  erased = pixels.filter(it => not kept.has(it))
  expect erased.sorted() == List.filled_by(30, index => "{9 + index},28").sorted()
  expect place.y < -300.0 and tab.bounding_box(board) == place
}
