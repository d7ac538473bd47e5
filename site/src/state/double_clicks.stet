// The first half of a double click can uncover the board, or give a button another meaning. She
// hasn't seen that yet, so the second half mustn't act on it.
//
// Stet already drops a second click on a control that has taken another's place. That leaves two
// cases, and this file has the whole rule for each. The views only pass it their events.
//
// - The board paints on a press, before there's a click to drop. So a press there is ignored if it
//   closely follows a release off the board. Quick clicks on the board itself each count.
// - Remove this color and the Fix buttons stay in place while their meaning changes. So a click on
//   one is ignored if it closely follows the last that was admitted.
//
// Closely means within half a second in the same place, or else counted second by the browser.
import ./gesture

const double_click_ms = 500.0

// How far apart the two halves may be, in screen pixels.
const mouse_slack = 6.0
const finger_slack = 24.0

// A browser gives a pointerdown no count, and may not count taps, so this goes by time and place.
fn follows_closely(event: PointerEvent, earlier: PointerEvent?) -> Bool {
  first = earlier else return false
  pause = event.time_stamp - first.time_stamp

  // No hand presses twice in one instant, but no time passes between a test's steps. This keeps
  // those from counting as a double click, without reading their places, which needs Chromium.
  if pause <= 0.0 { return false }

  slack = if event.touch or event.pen { finger_slack } else { mouse_slack }
  pause < double_click_ms
    and (event.client_x - first.client_x).abs() <= slack
    and (event.client_y - first.client_y).abs() <= slack
}

// The board.

// This is kept, however old it gets, until the board has a mousedown that isn't counted as the
// second.
var release_off_board: PointerEvent? = none

// For the page's pointerup. A click wouldn't do, since it never leaves a dialog or a menu.
pub fn remember_release(release: PointerEvent) { @release_off_board = release }

// For the board's pointerup, which the page would otherwise remember too.
pub fn hide_release_from_page(release: PointerEvent) { release.stop_propagation() }

// For the board's pointerdown.
pub fn is_quick_second_half(press: PointerEvent) -> Bool {
  follows_closely(press, @release_off_board)
}

// For the board's mousedown, which has the browser's count. A mouse may be set to double-click
// slowly, and its pointerdown has then already begun a stroke.
pub fn cancel_slow_second_half(mousedown: PointerEvent) {
  if mousedown.click_count != 2 {
    @release_off_board = none
  } else if @release_off_board is not none and gesture.is_dragging {
    gesture.cancel()
  }
}

// The buttons.

var admitted_click: PointerEvent? = none

// Whether the button should act on this click, which is then remembered as a possible first half.
// One by a key has no count, and always acts.
pub fn admit_and_remember(click: PointerEvent) -> Bool {
  if click.click_count == 0 { return true }
  if click.click_count == 2 or follows_closely(click, @admitted_click) { return false }
  @admitted_click = click
  true
}
