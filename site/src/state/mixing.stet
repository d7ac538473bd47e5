// Changing the palette.
import ../rules/grid { Ink }
import ../rules/icon { Change }
import ../rules/palette { Rgb }
import ./hand
import ./workshop

const first_shade = Rgb { red: 155, green: 107, blue: 240 }

pub type Recoloring = Change where it is :set_color(_, _)

// The color that's being tried in the picker. It shows at once, and is one step to undo when
// chosen.
pub var trial: Recoloring? = none

pub fn try_color(ink: Ink, hex: Str) {
  color = Rgb.parse(hex) else return
  @trial = :set_color(ink, color)
}

pub fn keep_trial() {
  if end_trial() is some(change) { workshop.apply(change) }
}

fn end_trial() -> Recoloring? { @trial.take() }

pub fn add_color() {
  if not workshop.catch_up() { return }
  ink = workshop.icon.palette.free_ink() else return
  workshop.apply(:set_color(ink, first_shade))
  hand.choose_ink(ink)
}

task keep_trial_on_leaving {
  loop {
    await workshop.wait_for_leaving()
    keep_trial()
  }
}

// The picker can go without a last event, as when another tab removes its color.
task drop_orphaned_trial {
  restart on workshop.icon.palette

  if @trial is some(:set_color(ink, _)) and not workshop.icon.palette.offers(ink) { @trial = none }
}
