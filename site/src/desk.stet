// Which dialog is open. There's one at a time, over whichever screen asked for it.
import ./rules/days { Day, Span }
import ./rules/entry { Cell, CustomerId }
import ./rules/product { ProductId }

pub type Paper =
  | why(Cell)
  | once(CustomerId?, Day)
  | bread(ProductId?)
  | cafe(CustomerId?)
  | weekly(CustomerId)
  | pause(CustomerId)
  | resume(CustomerId, Span)
  | ending(ProductId)
  | holiday
  | reopen(Span)

pub var paper: Paper? = none

pub fn open(take next: Paper) { @paper = next }
pub fn close() { @paper = none }
