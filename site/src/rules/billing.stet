// Enters what's only about money. No cutoff applies to that, since it alters no order.
import ./book { Book }
import ./days { Stamp }
import ./entry { Cell, Change, Reading }

// Returns false if it's refused.
pub fn enter(edit book: Book, change: Change, note: Str, now: Stamp) -> Bool {
  claim if not result { identical(book, old book) }
  claim if result { book == (old book).with_change(change, now, note, false) }
  claim every cell: Cell {
    every reading: Reading {
      book.order_in(cell, reading) == (old book).order_in(cell, reading)
    }
  }

  if not change.is_billing() { return false }
  book.write(change, now, note: note)
  true
}
