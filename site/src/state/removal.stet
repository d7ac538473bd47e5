// Removing a color. If the original uses it, the icon isn't changed until she has said what takes
// its place.
import ../rules/grid { Ink }
import ./hand
import ./mixing
import ./workshop

pub data Question { ink: Ink, replacement: Ink }

pub var question: Question? = none

pub fn begin(ink: Ink) {
  mixing.keep_trial()
  if not workshop.catch_up() or not workshop.icon.can_remove(ink) { return }
  if workshop.icon.large.has(ink) {
    @question = Question { ink, replacement: workshop.icon.palette.nearest_other(ink) }
  } else {
    workshop.apply(:remove_color(ink))
  }
}

pub fn choose(replacement: Ink) {
  if edit @question is some(asked) { asked.replacement = replacement }
}

pub fn accept() {
  asked = @question.take() else return
  workshop.apply(:replace_color(asked.ink, asked.replacement))
  hand.choose_ink(asked.replacement)
}

pub fn close() { @question = none }
