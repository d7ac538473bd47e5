// The enlarged grid on which the icon is drawn.
import ../rules/grid { Point, Side }
import ../state/double_clicks
import ../state/gesture
import ../state/hand
import ../state/shown
import ../state/workshop
import ./board_input
import ./marks { Marks }
import ./picture { Layers }

pub view Board() {
  side = workshop.side

  <div class="easel">
    <svg
      id="board"
      viewBox="0 0 {side} {side}"
      class.moving={hand.pen.tool == :move}
      tabindex="0"
      role="application"
      aria-label="The {side} pixel icon. Move with the arrow keys, and hold Space to draw."
      on.pointerdown={board_input.press(event)}
      on.mousedown={double_clicks.cancel_slow_second_half(event)}
      on.pointermove={board_input.drag(event)}
      on.pointerup={board_input.release(event)}
      on.pointercancel={gesture.interrupt(:pointer(event.id))}
      on.pointerleave={gesture.hide_cursor()}
      on.contextmenu={event.prevent_default()}
      on.keydown={board_input.press_key(event)}
      on.keyup={board_input.release_key(event)}
      on.blur={gesture.interrupt(:keyboard)}
    >
      <Checks side={side}/>
      <Layers layers={shown.current.layers}/>
      <path class="rulings" d={rulings(side)}/>
      <path class="pins" d={dog_ears(shown.current.retouched)}/>
      if hand.pen.mirror.left_right { <path class="axis" d="M{side / 2} 0v{side}"/> }
      if hand.pen.mirror.top_bottom { <path class="axis" d="M0 {side / 2}h{side}"/> }
      <Marks/>
      if gesture.cursor is some(point) { <Cursor point={point} side={side}/> }
    </svg>
  </div>
}

// A checkerboard shows through the transparent pixels. It's finer than they are, so that it isn't
// taken for paint.
view Checks(side: Side) {
  <pattern id="checks" width="1" height="1" viewBox="0 0 2 2" patternUnits="userSpaceOnUse">
    <path class="check" d="M0 0h1v2h1v-1h-2z"/>
  </pattern>
  <rect width={side} height={side} fill="url(#checks)"/>
}

// The pixels that a press would touch, outlined in black and white to show on any color.
view Cursor(point: Point, side: Side) {
  outline = hand.pen.footprint(point, side).map(it => "M{it.x} {it.y}h1v1h-1z").join("")

  <path class="cursor halo" d={outline}/>
  <path class="cursor" d={outline}/>
}

// A retouched pixel has its corner turned down.
fn dog_ears(points: [Point]) -> Text { points.map(it => "M{it.x} {it.y}h.4l-.4 .4z").join("") }

fn rulings(side: Side) -> Text {
  List.filled_by(side - 1, index => "M{index + 1} 0v{side}M0 {index + 1}h{side}").join("")
}
