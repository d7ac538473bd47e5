// The icon, and which of its sizes is on the board.
import extra/undo
import ../rules/grid { Side }
import ../rules/icon { Change, Icon }
import ../rules/samples { Sample }

pub var icon = Sample.rocket.icon()

var history = undo.History<Icon>.new(max_steps: 300)
var chosen_side: Side? = none

pub live can_undo = @history.can_undo()
pub live can_redo = @history.can_redo()

// The chosen size may have gone, if the icon has been replaced.
pub live side: Side = @icon.sides().first_where(it => it == @chosen_side) else @icon.large.side
pub live is_on_large = @side == @icon.large.side

pub fn choose_side(side: Side) { @chosen_side = side }

pub fn apply(change: Change) { @history.change(edit @icon, it => it.apply(change)) }

pub fn release_all() { apply(:release(@side, @icon.retouched(@side))) }

pub fn open(other: Icon) {
  @history.change(edit @icon, it => it = other)
  @chosen_side = none
}

pub fn undo_step() { @history.undo(edit @icon) }

pub fn redo_step() { @history.redo(edit @icon) }
