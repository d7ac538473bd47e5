// The icon, and which of its sizes is on the board.
import ../rules/grid { Side }
import ../rules/samples { Sample }

pub var icon = Sample.rocket.icon()

var chosen_side: Side? = none

// The chosen size may have gone, if the icon has been replaced.
pub live side: Side = @icon.sides().first_where(it => it == @chosen_side) else @icon.large.side
pub live is_on_large = @side == @icon.large.side

pub fn choose_side(side: Side) { @chosen_side = side }
