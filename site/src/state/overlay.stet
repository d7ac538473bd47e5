// Which dialog is open, and what it's about. Showing one replaces any other.
//
// The work of a dialog is in its own module here, such as intake or removal. Its view only keeps
// the choices that nothing else needs, and that start afresh each time it opens. "Replace this
// icon?" isn't listed, since it's Stet's own question and can stand in front of the import's
// dialog.
import ../rules/bitmap { Bitmap }
import ../rules/grid { Ink }
import ../rules/icon { Change, Icon }

pub type Overlay = export | compare | help | intake(Offer) | removal(Question)

// A PNG that's waiting to be imported.
pub data Offer { key id: Int, file: File, name: Text, picture: Frozen<Bitmap> }

// What's to take a removed color's place. `seen` is the icon as the question last showed it.
pub data Question { ink: Ink, replacement: Ink, seen: Icon }

// The pixels and the swatch go in one change, so one Undo brings back both.
pub fn Question.change(self) -> Change { :remove_swatch(@ink, @replacement) }

pub var current: Overlay? = none

pub fn show(take overlay: Overlay) { @current = overlay }

pub fn close() { @current = none }
