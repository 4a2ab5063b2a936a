// Why the `at_cutoff` reading is what stood at the cutoff. Until then it's the same as what's to be
// delivered, which is proved here, and from then on no amendment alters it.
import ./book { Book }
import ./days { Day, Stamp }
import ./entry { Cell, Ending, Entry }
import ./lateness { Reading }
import ./makeup { also, called_off, replaced_cell, resolved }

// Each batch that an entry notes as started has been started by now, and every later entry notes it
// too. That's true of a new book, and only setting the book back can make it false.
pub spec fn notes_hold(book: Book, now: Stamp) -> Bool {
  are_in_order(book.entries) and every entry in book.entries {
    every cell: Cell {
      entry.is_before_cutoff(cell.product, cell.day) or book.is_started(cell.product, cell.day, now)
    }
  }
}

spec fn are_in_order(entries: [Entry]) -> Bool {
  last = entries.last() else return true
  earlier = entries[..entries.size - 1]
  are_in_order(earlier) and every entry in earlier {
    every cell: Cell {
      entry.is_before_cutoff(cell.product, cell.day)
        or not last.is_before_cutoff(cell.product, cell.day)
    }
  }
}

pub proof fn notes_hold_in_a_new_book(now: Stamp) { claim notes_hold(Book(), now) }

pub proof fn notes_outlast_the_clock(book: Book, now: Stamp, later: Stamp) {
  require notes_hold(book, now) and not later.is_before(now)
  claim notes_hold(book, later)
}

// So nothing is marked as changed or as too late before its cutoff.
pub proof fn an_open_order_reads_alike(book: Book, now: Stamp, cell: Cell, reading: Reading) {
  require notes_hold(book, now) and not book.is_started(cell.product, cell.day, now)
  claim book.order_in(cell, reading) == book.order_in(cell, :delivered)

  entries_in_time_read_alike(book.entries, cell, reading, [])
}

proof fn entries_in_time_read_alike(
  entries: [Entry],
  cell: Cell,
  reading: Reading,
  without: [Ending],
) {
  require are_in_order(entries)
  require every entry in entries { entry.is_before_cutoff(cell.product, cell.day) }

  spec concerned = entries.filter(entry => entry.change.concerns(cell.customer, cell.day))
  claim resolved(concerned, reading, cell, without)
    == resolved(concerned, :delivered, cell, without)

  if entries.last() is some(last) {
    earlier = entries[..entries.size - 1]
    entries_in_time_read_alike(earlier, cell, reading, without)
    if called_off(last, cell) is some(ending) {
      entries_in_time_read_alike(earlier, cell, reading, also(without, ending))
    }

    if replaced_cell(last, cell) is some((replaced, _)) {
      entries_in_time_read_alike(earlier, replaced, reading, without)
    }
  }
}
