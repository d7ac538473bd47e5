// The icon, which is saved in the browser, and which of its sizes is on the board.
import storage
import extra/undo
import ../rules/grid { Side }
import ../rules/icon { Change, Icon }
import ../rules/samples { Sample }

var history = undo.History<Icon>.new(max_steps: 300)
var chosen_side: Side? = none

// Undo would erase what another tab has drawn, so that tab's change clears the history.
live saved = storage.slot("icon", Sample.rocket.icon(), on.outside_change: @history.clear())

pub live icon = @saved.value
pub live is_unreadable = @saved.is_unreadable
pub live can_undo = @history.can_undo()
pub live can_redo = @history.can_redo()

// The chosen size may have gone, if the icon has been replaced.
pub live side: Side = @icon.sides().first_where(it => it == @chosen_side) else @icon.large.side
pub live is_on_large = @side == @icon.large.side

pub fn choose_side(side: Side) { @chosen_side = side }

// This tab may not have heard of another's work yet, so call this before working out a step from
// the icon. It returns false if that work has other sizes, since paint that was meant for the
// original could then cover its retouches.
pub fn catch_up() -> Bool {
  large_side = @icon.large.side
  @saved.read_again()
  @icon.large.side == large_side
}

pub fn apply(change: Change) {
  if catch_up() { save_as_step(@icon.after(change)) }
}

// This doesn't catch up first, so it only releases the retouches that were shown.
pub fn release_all() { apply(@icon.full_release(@side)) }

pub fn rename(name: Str) { apply(:rename(name)) }

pub fn open(other: Icon) {
  @saved.read_again()
  save_as_step(other)
  @chosen_side = none
}

pub fn undo_step() {
  @saved.read_again()
  var draft = copy @icon
  if @history.undo(edit draft) { @saved.set(draft) }
}

pub fn redo_step() {
  @saved.read_again()
  var draft = copy @icon
  if @history.redo(edit draft) { @saved.set(draft) }
}

// Waits for the last chance to save. A phone may discard a hidden page without another event.
pub fn wait_for_leaving() { await Window.wait_for(["visibilitychange", "pagehide"]) }

fn save_as_step(next: Icon) {
  if next == @icon { return }
  @history.record(@icon)
  @saved.set(next)
}
