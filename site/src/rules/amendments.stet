// Everything that the office can do to its book, short of replacing it.
import ./billing
import ./book { Book, Customer }
import ./days { Day, Stamp, last_day }
import ./entry { Cell, Change, CustomerId, Entry }
import ./issues { issued_months }
import ./lateness { Reading }
import ./our_details { Details }
import ./product { ProductId, Recipe }
import ./readings { notes_hold }
import ./review { Request, is_late_ending, late_batches, write_as_shown }
import ./soundness { is_sound, is_sound_change }

// With no id, a product or a customer is added.
pub type Amendment =
  | request(Request)
  | billing(Change, Text)  // The text is its note.
  | undo(Entry?)  // It says which entry is meant, since another tab may have added one after it.
  | product(ProductId?, Recipe)
  | customer(CustomerId?, Customer)
  | details(Details)
  | set_back  // The clock is right, and the later time that the book has noted was wrong.

// Returns false if it's refused. Every save comes through here, so these claims cover any kind of
// amendment that's added later too.
pub fn amend(edit book: Book, amendment: Amendment, clock: Stamp) -> Bool {
  spec was = old book
  spec book_time = was.time_at(clock)
  claim if not result { identical(book, was) }
  claim amendment is :set_back or spares_started_batches(was, book, amendment, book_time)

  // A café that was removed would take its started orders off the sheet.
  claim book.customers.size >= was.customers.size

  // No save leaves a book that the page would refuse to read, until the calendar's last week.
  claim if is_sound(was) and book_time.day + 7 <= last_day { is_sound(book) }

  // So an order reads alike until its cutoff, as readings.stet shows.
  claim if amendment is not :set_back and notes_hold(was, book_time) { notes_hold(book, book_time) }

  // From now on the book keeps to this time, until a clock shows a later one. So no clock reopens a
  // batch, and the book never runs ahead by itself.
  claim if result {
    noted = if amendment is :set_back { clock } else { book_time }
    every next_clock: Stamp {
      book.time_at(next_clock) == if next_clock.is_before(noted) { noted } else { next_clock }
    }
  }

  // A time that was wrong leaves no mark on a bread's cutoffs, or on its open batches' trays.
  claim if amendment is :set_back {
    every product in book.products { product.keeps_time_from(clock) }
  }

  // Setting the book back spares each batch whose cutoff has come by the right time.
  claim if amendment is :set_back {
    book.products.size == was.products.size and every index, product in was.products {
      every day: Day {
        if product.is_past_cutoff(day, clock) {
          day < book.products[index].first_open(clock)
            and book.products[index].tray_on(day) == product.tray_on(day)
        }
      }
    }
  }

  // A change that has been reviewed is written, so all that promises.stet says holds of what's
  // saved.
  claim if amendment is :request(request) {
    result
      == (is_sound_change(was, request.change)
        and not request.change.is_billing()
        and request.shown == late_batches(was, request.change, book_time)
        and not is_late_ending(was, request.change, book_time))
  }

  claim if result and amendment is :request(request) {
    book.entries
      == was.with_change(request.change, book_time, request.note, request.overrules).entries
  }

  claim if result and amendment is :undo(meant) {
    was.entries.last() == meant and book.entries == was.entries[..was.entries.size - 1]
  }

  claim if result and amendment is :billing(change, note) {
    book.entries == was.with_change(change, book_time, note, false).entries
  }

  claim if amendment is not :request(_) | :billing(_, _) | :undo(_) { book.entries == was.entries }

  // Prices, credits and issuing never alter an order or a tray.
  claim if amendment is :billing(_, _) {
    book.products == was.products and book.customers == was.customers and every cell: Cell {
      every reading: Reading { book.order_in(cell, reading) == was.order_in(cell, reading) }
    }
  }

  // Our details are saved as they're given, and alter nothing else, so no order or tray.
  claim if amendment is :details(details) {
    result
      and book.details == details
      and book.products == was.products
      and book.customers == was.customers
      and every cell: Cell {
        every reading: Reading { book.order_in(cell, reading) == was.order_in(cell, reading) }
      }
  } else {
    book.details == was.details
  }

  // A month that has been issued stays just as it was, and only issuing adds one.
  claim if result and amendment is :billing(:issue(issue), _) {
    issued_months(book) == issued_months(was) + [issue]
  } else {
    issued_months(book) == issued_months(was)
  }

  // Nothing before it can be undone either.
  claim every at, entry in was.entries {
    if entry.change is :issue(_) {
      at < book.entries.size and book.entries[..at] == was.entries[..at]
    }
  }

  // So all that billing.stet says holds of what's saved.
  claim if amendment is :billing(change, note) {
    result
      == (is_sound_change(was, change) and billing.is_allowed(was, change, note, book_time.day))
  }

  // A bread or a café is always saved, just as it was given.
  claim if amendment is :product(id, recipe) {
    result and book.product(id else ProductId(was.products.size)).recipe == recipe
  }

  claim if amendment is :customer(id, customer) {
    result and book.customer(id else CustomerId(was.customers.size)) == customer
  }

  now = if amendment is :set_back { clock } else { book.time_at(clock) }
  is_accepted = apply(edit book, amendment, now)
  if is_accepted { book.note_time(now) }
  is_accepted
}

// A started batch stays started, and keeps its trays and its orders at the cutoff. What goes out
// only changes if the cutoff is overruled.
spec fn spares_started_batches(was: Book, book: Book, amendment: Amendment, now: Stamp) -> Bool {
  overrules = amendment is :request(request) and request.overrules
  every cell: Cell {
    if was.is_started(cell.product, cell.day, now) {
      book.is_started(cell.product, cell.day, now)
        and book.product(cell.product).tray_on(cell.day)
          == was.product(cell.product).tray_on(cell.day)
        and book.order_in(cell, :at_cutoff) == was.order_in(cell, :at_cutoff)
        and (overrules or book.quantity_in(cell) == was.quantity_in(cell))
    }
  }
}

fn apply(edit book: Book, amendment: Amendment, now: Stamp) -> Bool {
  match amendment {
    :request(request) => {
      if request.change.is_billing() { return false }
      return is_sound_change(book, request.change) and write_as_shown(edit book, request, now)
    }
    :billing(change, note) => {
      return is_sound_change(book, change) and billing.enter(edit book, change, note, now)
    }
    :undo(meant) => return book.entries.last() == meant and book.undo(now)
    :product(some(id), recipe) => book.revise_product(id, recipe, now)
    :product(none, recipe) => _ = book.add_product(recipe)
    :customer(some(id), customer) => book.revise_customer(id, customer)
    :customer(none, customer) => _ = book.add_customer(customer)
    :details(details) => book.revise_details(details)
    :set_back => book.set_back_products(now)
  }

  true
}
