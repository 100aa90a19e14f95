// Which dialog is open over the page, apart from any question.

pub type Overlay = roster | help | designs

pub var current: Overlay? = none

pub fn open(chosen: Overlay) { @current = chosen }
pub fn close() { @current = none }
