// Enters what's only about money. No cutoff applies to that, since it alters no order.
import ./book { Book }
import ./charges { charged }
import ./days { Day, Stamp }
import ./entry { Cell, Change, Count, Credit, Reading }

// Returns false if it's refused.
pub fn enter(edit book: Book, change: Change, note: Str, now: Stamp) -> Bool {
  claim if not result { identical(book, old book) }
  claim if result { book == (old book).with_change(change, now, note, false) }
  claim every cell: Cell {
    every reading: Reading {
      book.order_in(cell, reading) == (old book).order_in(cell, reading)
    }
  }

  if not is_allowed(book, change, note, now.day) { return false }
  book.write(change, now, note: note)
  true
}

fn is_allowed(book: Book, change: Change, note: Str, today: Day) -> Bool {
  match change {
    :price(_) => true
    :credit(credit) => credit_problem(book, credit, note, today) is none
    :weekly(_) | :once(_) | :pause(_) | :holiday(_) | :ending(_) | :called_off(_) => false
  }
}

pub type CreditProblem = not_past | more_than(Count) | no_reason

pub fn credit_problem(book: Book, credit: Credit, reason: Str, today: Day) -> CreditProblem? {
  if credit.day >= today { return :not_past }
  limit = charged(book, credit.cell()).pieces()
  if credit.pieces > limit { return :more_than(limit) }
  if credit.pieces > 0 and reason.is_blank() { :no_reason } else { none }
}
