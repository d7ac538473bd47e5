// The enlarged grid on which the icon is drawn.
import ../rules/grid { Side }
import ../state/shown
import ../state/workshop
import ./picture { Layers }

pub view Board() {
  side = workshop.side

  <div class="easel">
    <svg id="board" viewBox="0 0 {side} {side}" role="img" aria-label="The {side} pixel icon">
      <Checks side={side}/>
      <Layers layers={shown.current.layers}/>
      <path class="rulings" d={rulings(side)}/>
    </svg>
  </div>
}

// A checkerboard shows through the transparent pixels.
view Checks(side: Side) {
  <pattern id="checks" width="2" height="2" patternUnits="userSpaceOnUse">
    <path class="check" d="M0 0h1v2h1v-1h-2z"/>
  </pattern>
  <rect width={side} height={side} fill="url(#checks)"/>
}

fn rulings(side: Side) -> Text {
  List.filled_by(side - 1, index => "M{index + 1} 0v{side}M0 {index + 1}h{side}").join("")
}
