// The stroke that's being drawn. The icon isn't changed until it ends, so it can be dropped whole.
import ../rules/grid { Point, Side, clear }
import ../rules/icon { Change }
import ../rules/stroke { Pen, Stroke }
import ./hand
import ./workshop

// What's drawing the stroke. A second finger mustn't steer or end the first one's.
pub type Source = pointer(id: Int) | keyboard

data Gesture { source: Source, side: Side, stroke: Stroke }

var current: Gesture? = none

// The pixel that the pointer or the arrow keys are on.
pub var cursor: Point? = none

pub live is_drawing = @current is not none
pub live is_dragging = @current?.source is some(:pointer(_))

live canvas = workshop.icon.version(workshop.side)

live drawn: Stroke? = match @current {
  some(gesture) if gesture.side == workshop.side => gesture.stroke
  else => none
}

// What the stroke would do if it ended now.
pub live change: Change? = @drawn?.change(@canvas)

pub fn begin(source: Source, point: Point, pen: Pen) {
  if @current is some(other) and other.source != source { return }
  @cursor = point
  @current = Gesture { source, side: workshop.side, stroke: Stroke { pen, start: point } }
}

pub fn move_to(source: Source, point: Point) {
  if @current is some(other) and other.source != source { return }
  if @cursor == point { return }
  @cursor = point
  if edit @current is some(gesture) { gesture.stroke.later.push(point) }
}

pub fn finish(source: Source) {
  if @current?.source != source { return }

  // Pick waits for the release too, since another color or tool can change the page's height.
  if @drawn is some(drawn) and drawn.pen.tool == :picker {
    hand.choose_ink(@canvas.at(drawn.start))
  } else if workshop.catch_up() and @drawn is some(drawn) {
    workshop.apply(drawn.change(@canvas))
  }

  @current = none
}

pub fn interrupt(source: Source) {
  if @current?.source == source { cancel() }
}

pub fn cancel() { @current = none }

// A stroke keeps its cursor, since the arrow keys go on from there.
pub fn hide_cursor() {
  if @current is none { @cursor = none }
}

// Another tab can replace the icon, so that the original's size is now a smaller one's. A stroke
// that was meant for the original mustn't then paint over the retouches.
task start_afresh_on_each_size {
  restart on workshop.side, workshop.is_on_large

  cancel()
  hide_cursor()
}

// A button that's let go in another window is never reported.
task cancel_on_leaving {
  loop {
    await Window.wait_for(["blur"])
    cancel()
  }
}
