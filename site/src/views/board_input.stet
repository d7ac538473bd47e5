// Turns the board's pointer and key events into gestures.
import ../rules/grid { Point }
import ../rules/stroke { Pen }
import ../state/double_clicks
import ../state/gesture
import ../state/hand
import ../state/workshop

const main_button = 0
const second_button = 2

pub fn press(event: PointerEvent) {
  if double_clicks.is_quick_second_half(event) { return }
  pen = match event.button {
    board_input.main_button if event.alt => Pen { tool: :picker }
    board_input.main_button => hand.pen
    board_input.second_button => hand.pen.erasing()
    else => return
  }

  gesture.begin(:pointer(event.id), pixel_at(event), pen)
}

pub fn drag(event: PointerEvent) { gesture.move_to(:pointer(event.id), pixel_at(event)) }

pub fn release(event: PointerEvent) {
  double_clicks.hide_release_from_page(event)
  gesture.finish(:pointer(event.id))
}

// A drag may go a board's width past each edge, so that a shape can run off it.
fn pixel_at(event: PointerEvent) -> Point {
  side = workshop.side
  x = (event.x * F64(side) / event.width).floor().to_int_clamped(-side, 2 * side)
  y = (event.y * F64(side) / event.height).floor().to_int_clamped(-side, 2 * side)
  Point(x, y)
}

// The arrows move the cursor, and Space is the pointer's button.
pub fn press_key(event: KeyEvent) {
  if event.alt or event.ctrl or event.meta { return }
  match event.key {
    "ArrowLeft" => gesture.move_to(:keyboard, cursor_moved(-1, 0))
    "ArrowRight" => gesture.move_to(:keyboard, cursor_moved(1, 0))
    "ArrowUp" => gesture.move_to(:keyboard, cursor_moved(0, -1))
    "ArrowDown" => gesture.move_to(:keyboard, cursor_moved(0, 1))
    " " => if not event.repeat { gesture.begin(:keyboard, cursor_moved(0, 0), hand.pen) }
    else => return
  }

  event.prevent_default()
}

pub fn release_key(event: KeyEvent) {
  if event.key == " " { gesture.finish(:keyboard) }
}

fn cursor_moved(right: Int, down: Int) -> Point {
  side = workshop.side
  point = (gesture.cursor else Point(side / 2, side / 2)).moved(right, down)
  Point(point.x.clamp(0, side - 1), point.y.clamp(0, side - 1))
}
