// Removing a color. If the original uses it, the icon isn't changed until she has said what takes
// its place.
import widgets/toasts
import ../rules/grid { Ink }
import ../rules/icon { Icon }
import ./hand
import ./mixing
import ./overlay { Question }
import ./workshop

live question: Question? = if overlay.current is some(:removal(asked)) { asked } else { none }

pub fn begin(ink: Ink) {
  mixing.keep_trial()
  if not workshop.catch_up() or not workshop.icon.can_remove(ink) { return }
  if workshop.icon.large.has(ink) {
    replacement = workshop.icon.palette.nearest_other(ink)
    overlay.show(:removal(Question { ink, replacement, seen: workshop.icon }))
  } else {
    workshop.apply(:remove_unused_swatch(ink))
  }
}

pub fn choose(replacement: Ink) {
  if @question is some(asked) { overlay.show(:removal(Question { ..asked, replacement })) }
}

pub fn accept() {
  _ = workshop.catch_up()
  review_question()
  asked = @question else return
  overlay.close()
  workshop.apply(asked.change())
  hand.choose_ink(asked.replacement)

  // The button that had the focus may now be disabled, or gone.
  Window.focus("swatch-{asked.replacement}")
}

task follow_other_tabs {
  restart on workshop.icon

  review_question()
}

// The notice stays until it's dismissed, since she's likely to be in the other tab when it comes.
fn review_question() {
  asked = @question else return
  if obstacle(asked, workshop.icon) is some(reason) {
    overlay.close()
    toasts.show("Another tab has {reason}, so nothing was changed.", kind: :warning, duration: 0s)
  } else {
    overlay.show(:removal(Question { ..asked, seen: workshop.icon }))
  }
}

fn obstacle(asked: Question, now: Icon) -> Text? {
  if now.large.side != asked.seen.large.side { return "replaced the icon" }
  for ink in [asked.ink, asked.replacement] {
    if not now.palette.still_offers(ink, asked.seen.palette) {
      return "removed or replaced {asked.seen.palette.colors[ink].hex()}"
    }
  }

  if now.is_retouched_in(asked.ink) { return "used that color in a retouch" }
  if not now.can_remove(asked.ink) { return "removed every other color" }
  none
}
