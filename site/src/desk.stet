// Which dialog is open. There's one at a time, over whichever screen asked for it.
import ./rules/entry { Cell }

pub type Paper = why(Cell)

pub var paper: Paper? = none

pub fn open(take next: Paper) { @paper = next }
pub fn close() { @paper = none }
