// Which dialog is open. There's one at a time, over whichever screen asked for it.
import ./office
import ./rules/days { Day, Span }
import ./rules/entry { Cell, CustomerId, Ending }
import ./rules/product { ProductId }

pub type Paper =
  | why(Cell)
  | once(CustomerId?, Day)
  | bread(ProductId?)
  | cafe(CustomerId?)
  | weekly(CustomerId)
  | pause(CustomerId)
  | resume(CustomerId, Span)
  | ending(ProductId)
  | keep(Ending)
  | holiday
  | reopen(Span)
  | price(CustomerId?, ProductId?, Day)
  | credit(CustomerId?)
  | details

var opened: (Paper, Int)? = none

// A dialog goes when the book that it was opened on is replaced, as from another tab.
pub live paper: Paper? = if @opened is some((it, edition)) and edition == office.edition {
  it
} else {
  none
}

pub fn open(take next: Paper) { @opened = (next, office.edition) }
pub fn close() { @opened = none }
