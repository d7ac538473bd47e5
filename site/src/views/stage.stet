// The middle of the page, which has a tab for each size above the board.
import widgets/tabs
import ../rules/grid { Side }
import ../state/gesture
import ../state/hand
import ../state/shown
import ../state/workshop
import ./board { Board }
import ./picture { Picture }
import ./retouch_bar { RetouchBar }
import ./tool_labels { hint_for }

pub view Stage() {
  var has_warning = workshop.is_unreadable

  // The warning is above the board, so it neither comes nor goes during a stroke.
  task follow_warning {
    run while not gesture.is_drawing
    restart on workshop.is_unreadable

    @has_warning = workshop.is_unreadable
  }

  <main class="stage">
    if @has_warning {
      <p class="alert warning" role="alert">
        "The icon that was saved in this browser couldn't be read, so here's the example."
      </p>
    }
    <tabs.Tabs
      id="sizes"
      aria-label="Sizes"
      items={workshop.icon.sides()}
      selected={workshop.side}
      on.select={workshop.choose_side(value)}
    >
      view label(side) { <SizeLabel side={side}/> }
    </tabs.Tabs>
    <tabs.Panel id="sizes">
      <RetouchBar/>
      <Board/>
      <StatusLine/>
    </tabs.Panel>
  </main>
}

view SizeLabel(side: Side) {
  version = shown.versions.first_where(it => it.side == side) else return

  <span class="thumbnail"><Picture version={version} width={48}/></span>
  <span class="size-words">
    <strong>"{side} px"</strong>
    <small>
      if side == workshop.icon.large.side {
        "original"
      } else if version.retouched.is_empty() {
        "derived"
      } else {
        "{version.retouched.size} retouched"
      }
    </small>
  </span>
}

view StatusLine() {
  <div class="status-line">
    <span>{hint_for(hand.pen.tool)}</span>
    if gesture.cursor is some(point) and point.is_within(workshop.side) {
      <span class="position number">"{point.x}, {point.y}"</span>
    }
  </div>
}
