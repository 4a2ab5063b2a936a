// Everything that the office can do to its book, short of replacing it.
import ./book { Book, Customer }
import ./days { Stamp }
import ./entry { CustomerId, Entry }
import ./product { ProductId, Recipe }
import ./review { Request, write_as_shown }

// With no id, a product or a customer is added.
pub type Amendment =
  | request(Request)
  | undo(Entry?)  // It says which entry is meant, since another tab may have added one after it.
  | product(ProductId?, Recipe)
  | customer(CustomerId?, Customer)
  | set_back  // The clock is right, and the later time that the book has noted was wrong.

// Returns false if it's refused.
pub fn amend(edit book: Book, amendment: Amendment, clock: Stamp) -> Bool {
  claim if not result { identical(book, old book) }

  now = if amendment is :set_back { clock } else { book.time_at(clock) }
  is_accepted = apply(edit book, amendment, now)
  if is_accepted { book.note_time(now) }
  is_accepted
}

fn apply(edit book: Book, amendment: Amendment, now: Stamp) -> Bool {
  match amendment {
    :request(request) => return write_as_shown(edit book, request, now)
    :undo(meant) => return book.entries.last() == meant and book.undo(now)
    :product(some(id), recipe) => book.revise_product(id, recipe, now)
    :product(none, recipe) => _ = book.add_product(recipe)
    :customer(some(id), customer) => book.revise_customer(id, customer)
    :customer(none, customer) => _ = book.add_customer(customer)
    :set_back => {}
  }

  true
}

// The book as it would be afterward.
pub fn amended(book: Book, amendment: Amendment, clock: Stamp) -> Book {
  var changed = copy book
  _ = amend(edit changed, amendment, clock)
  changed
}
