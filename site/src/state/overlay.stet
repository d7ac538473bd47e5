// Which dialog is open.

pub type Overlay = export | compare | help

pub var current: Overlay? = none

pub fn show(overlay: Overlay) { @current = overlay }

pub fn close() { @current = none }
