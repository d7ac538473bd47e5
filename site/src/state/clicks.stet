// The first half of a double click can uncover the board, or give a button another meaning. She
// hasn't seen that yet, so the second half mustn't act on it.

const double_click_ms = 500.0

// How far apart the two halves may be, in screen pixels.
const mouse_slack = 6.0
const finger_slack = 24.0

// This leaves out the board, where quick clicks each count.
var last_release: PointerEvent? = none
var last_single_click: PointerEvent? = none

pub live has_first_half = @last_release is not none

// This takes the pointerup, since a click never leaves a dialog or a menu.
pub fn note_release(event: PointerEvent) { @last_release = event }

pub fn forget_release() { @last_release = none }

pub fn is_second_half(press: PointerEvent) -> Bool { follows_closely(press, @last_release) }

// Whether a button that stays in place should act on a click. One by a key has no count.
pub fn take_single(click: PointerEvent) -> Bool {
  if click.click_count == 0 { return true }
  if click.click_count == 2 or follows_closely(click, @last_single_click) { return false }
  @last_single_click = click
  true
}

// A browser gives a pointerdown no count, and may not count taps, so this goes by time and place.
// No time passes between a test's steps, and reading their places would need Chromium for each.
fn follows_closely(event: PointerEvent, earlier: PointerEvent?) -> Bool {
  first = earlier else return false
  slack = if event.touch or event.pen { finger_slack } else { mouse_slack }
  0.0 < event.time_stamp - first.time_stamp < double_click_ms
    and (event.client_x - first.client_x).abs() <= slack
    and (event.client_y - first.client_y).abs() <= slack
}
