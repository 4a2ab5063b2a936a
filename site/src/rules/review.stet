// Before a change is written, finds every part of it that comes too late, so that the office can be
// told, and can't overrule a cutoff without seeing what that alters.
import ./book { Book }
import ./charges { charged }
import ./days { Day, Stamp }
import ./endings
import ./entry { Cell, Change, Count, CustomerId }
import ./product { ProductId }
import ./sheet { Batch, batch_of }

// A cell is under way from its cutoff until the end of its delivery day.
pub spec fn is_under_way(book: Book, now: Stamp, cell: Cell) -> Bool {
  Int(cell.customer) < book.customers.size
    and book.is_started(cell.product, cell.day, now)
    and cell.day >= now.day
}

// Whether `cells` has all that are under way and come before this product, day and customer.
spec fn lists_up_to(
  cells: [Cell],
  book: Book,
  now: Stamp,
  product: Int,
  day: Day,
  customer: Int,
) -> Bool {
  every cell: Cell {
    is_earlier = Int(cell.product) < product
      or (Int(cell.product) == product
        and (cell.day < day or (cell.day == day and Int(cell.customer) < customer)))
    if is_earlier and is_under_way(book, now, cell) { cells.has(cell) }
  }
}

fn cells_under_way(book: Book, now: Stamp) -> List<Cell> {
  claim every cell: Cell {
    if is_under_way(book, now, cell) { result.has(cell) }
  }

  var cells = List<Cell>()
  for index, product in book.products {
    for day in now.day..product.first_open(now) {
      for customer in 0..book.customers.size {
        invariant lists_up_to(cells, book, now, index, day, customer)

        cells.push(Cell { customer: CustomerId(customer), product: ProductId(index), day })
      }
    }
  }

  cells
}

fn alters(before: Book, after: Book, cell: Cell) -> Bool {
  claim result == (before.quantity_in(cell) != after.quantity_in(cell))

  before.quantity(cell.customer, cell.product, cell.day)
    != after.quantity(cell.customer, cell.product, cell.day)
}

// `overruled` is the book as it would be if the change overruled the cutoffs.
fn late_cells(book: Book, overruled: Book, change: Change, now: Stamp) -> List<Cell> {
  claim every cell: Cell {
    if is_under_way(book, now, cell)
        and change.concerns(cell.customer, cell.day)
        and book.quantity_in(cell) != overruled.quantity_in(cell) {
      result.has(cell)
    }
  }

  cells_under_way(book, now).filter(cell => {
    change.concerns(cell.customer, cell.day) and alters(book, overruled, cell)
  })
}

// `canceled_late` is how many the café would pay for and not get, if the cutoff were overruled.
pub data LateLine {
  key customer: CustomerId,
  started: Count,
  asked: Count,
  canceled_late: Count = 0,
}

// A started batch, and what it would become if the change overruled its cutoff.
pub data LateBatch {
  product: ProductId,
  day: Day,
  lines: List<LateLine>,
  started: Batch,
  asked: Batch,
}

// Whether the cell is listed under its batch, with its quantity in each of the two books.
spec fn is_listed(batches: [LateBatch], cell: Cell, book: Book, overruled: Book) -> Bool {
  any batch in batches {
    batch.product == cell.product
      and batch.day == cell.day
      and has_line(batch.lines, cell, book, overruled)
  }
}

spec fn has_line(lines: [LateLine], cell: Cell, book: Book, overruled: Book) -> Bool {
  any line in lines {
    line.customer == cell.customer
      and line.started == book.quantity_in(cell)
      and line.asked == overruled.quantity_in(cell)
  }
}

pub fn late_batches(book: Book, change: Change, now: Stamp) -> List<LateBatch> {
  spec insisted = book.with_change(change, now, "", true)
  claim every cell: Cell {
    if is_under_way(book, now, cell)
        and change.concerns(cell.customer, cell.day)
        and book.quantity_in(cell) != insisted.quantity_in(cell) {
      is_listed(result, cell, book, insisted)
    }
  }

  overruled = book.with_change(change, now, "", true)
  var lines = Map<(Day, ProductId), List<LateLine>>()
  cells = late_cells(book, overruled, change, now).sorted_by(it => it.day)
  for at, cell in cells {
    invariant every done in cells[..at] {
      lines.get((done.day, done.product)) is some(listed)
        and has_line(listed, done, book, overruled)
    }

    Cell { customer, product, day } = cell
    started = book.quantity(customer, product, day)
    asked = overruled.quantity(customer, product, day)
    canceled_late = charged(overruled, cell).canceled_late
    line = LateLine { customer, started, asked, canceled_late }
    lines.get_or_insert((day, product), []).push(line)
  }

  lines.map(((day, product), altered) => {
    started = batch_of(book, product, day)
    LateBatch { product, day, lines: altered, started, asked: batch_of(overruled, product, day) }
  })
}

// A change, with the list of what's too late for it that the office was shown.
pub data Request { change: Change, note: Text, shown: List<LateBatch>, overrules: Bool }

// Writes nothing if that list is out of date, as when a cutoff has passed since it was drawn.
pub fn write_as_shown(edit book: Book, request: Request, now: Stamp) -> Bool {
  claim result
    == (request.shown == late_batches(old book, request.change, now)
      and not is_late_ending(old book, request.change, now))
  claim if not result { identical(book, old book) }
  claim if result {
    book == (old book).with_change(request.change, now, request.note, request.overrules)
  }

  // Nothing that's been started is altered silently. The office overruled the cutoff, with a list
  // that had this very quantity, before and after.
  claim every cell: Cell {
    if (old book).is_started(cell.product, cell.day, now)
        and Int(cell.customer) < book.customers.size
        and (old book).quantity_in(cell) != book.quantity_in(cell) {
      request.overrules and is_listed(request.shown, cell, old book, book)
    }
  }

  // A change is only too late where its list said so. Everywhere else, the order is just what an
  // overrule would have made it.
  spec insisted = (old book).with_change(request.change, now, "", true)
  claim every cell: Cell {
    if result
        and is_under_way(old book, now, cell)
        and not is_listed(request.shown, cell, old book, insisted) {
      book.order_in(cell, :delivered) == insisted.order_in(cell, :delivered)
    }
  }

  if request.shown != late_batches(book, request.change, now) { return false }
  if is_late_ending(book, request.change, now) { return false }
  book.write(request.change, now, note: request.note, overrules: request.overrules)
  true
}

// An ending is never written or called off in part, since a café could be left with neither loaf.
pub fn is_late_ending(book: Book, change: Change, now: Stamp) -> Bool {
  match change {
    :ending(ending) => ending.from < endings.earliest_switch(book, ending, now)
    :called_off(ending) => not endings.can_call_off(book, ending, now)
    else => false
  }
}
