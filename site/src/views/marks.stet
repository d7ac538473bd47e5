// The marks on the board. Each kind has its own shape as well as its own color.
import ../rules/flaws { Flaw, Kind }
import ../rules/grid { Point }
import ../state/review

pub view Marks() {
  for index, flaw in review.marked key index {
    <Mark flaw={flaw} is_spotlit={review.spotlit == flaw}/>
  }
}

// A mark by itself, as a key to the ones on the board.
pub view Legend(kind: Kind) {
  <svg viewBox="-0.2 -0.2 1.4 1.4" width="20" height="20" aria-hidden="true">
    <Mark flaw={Flaw { kind, points: [Point(0, 0)] }} is_spotlit={false}/>
  </svg>
}

view Mark(flaw: Flaw, is_spotlit: Bool) {
  <g class="mark mark-{flaw.kind.name}" class.spotlit={is_spotlit}>
    if is_spotlit { <path class="glow" d={outline(flaw)}/> }
    <path class="halo" d={outline(flaw)}/>
    <path d={outline(flaw)}/>
  </g>
}

fn outline(flaw: Flaw) -> Text {
  (first, last) = (flaw.points[0], flaw.points[flaw.points.size - 1])
  (x, y) = (first.x, first.y)
  match flaw.kind {
    :stray => "M{x} {y}.5a.5 .5 0 0 0 1 0a.5 .5 0 0 0-1 0"
    :corner => "M{x} {y}.5l.5-.5l.5 .5l-.5 .5z"
    :step => "M{x} {y}H{last.x + 1}V{last.y + 1}H{x}z"
  }
}
