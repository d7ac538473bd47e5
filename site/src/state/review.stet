// The jagged places in the size that's on the board.
import ../rules/flaws { Flaw, Kind }
import ./shown
import ./workshop

pub var hidden_kinds: List<Kind> = []

// The flaw whose row in the list has the pointer or the focus.
pub var spotlit: Flaw? = none

pub live found = flaws.find(shown.current.grid)
pub live marked = @found.filter(flaw => not @hidden_kinds.has(flaw.kind))

pub fn set_marked(kind: Kind, is_marked: Bool) {
  @hidden_kinds.retain(other => other != kind)
  if not is_marked { @hidden_kinds.push(kind) }
}

pub fn spotlight(take flaw: Flaw?) { @spotlit = flaw }

// On a smaller size, a mend is a retouch like any other.
pub fn mend(chosen: [Flaw]) {
  @spotlit = none
  places = Set.of(chosen.map(flaw => (flaw.kind, flaw.points)))
  if not workshop.catch_up() { return }

  // Another tab may have redrawn some of them.
  remaining = @found.filter(flaw => places.has((flaw.kind, copy flaw.points)))
  workshop.apply(flaws.mending(remaining, workshop.side))
}
