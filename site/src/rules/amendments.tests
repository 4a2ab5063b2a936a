import json
import ./entry { Change }
import ./fixtures { lark, monday, morning, noon, once, priced, small_book, sourdough }
import ./product { Cutoff }
import ./review { late_batches }

const wednesday = monday + 2
const after_noon = Stamp { day: monday, minute: noon + 5 }

// The form lists what's late by the book's own time.
fn call(book: Book, change: Change, clock: Stamp) -> Amendment {
  shown = late_batches(book, change, book.time_at(clock))
  :request(Request { change, note: "", shown, overrules: false })
}

fn amended(take book: Book, amendment: Amendment, clock: Stamp) -> Book {
  expect amend(edit book, amendment, clock)
  book
}

fn book_saved_after_noon() -> Book {
  amended(small_book(), :customer(none, Customer { name: "Finch" }), after_noon)
}

test "a call that looks in time only because the clock has gone back is refused" {
  var book = book_saved_after_noon()
  change = once(lark, sourdough, wednesday, 30)
  unaware = Request { change, note: "", shown: [], overrules: false }
  expect not amend(edit book, :request(unaware), morning)
  expect amend(edit book, call(book, change, morning), morning)
  expect book.quantity(lark, sourdough, wednesday) == 3
}

test "neither Undo nor a bread's edit can reach a started batch once the clock has gone back" {
  var book = small_book()
  expect amend(edit book, call(book, once(lark, sourdough, wednesday, 30), morning), morning)
  expect amend(edit book, :customer(lark, Customer { name: "Lark" }), after_noon)
  expect not amend(edit book, :undo(book.entries.last()), morning)

  cutoff = Cutoff { days_before: 0, minute: 0 }
  recipe = Recipe { name: "Sourdough", shape: :tin, tray: 5, cutoff }
  expect amend(edit book, :product(sourdough, recipe), morning)
  expect book.is_started(sourdough, wednesday, book.time_at(morning))
  expect book.product(sourdough).tray_on(wednesday) == 8
}

test "a book from before the time was noted goes by its last entry" {
  var book = small_book()
  book.write(once(lark, sourdough, monday + 9, 1), after_noon)
  text = json.encode(book).replace(`,"amended_at":null`, "")
  expect not text.contains("amended_at")
  expect json.decode<Book>(text).time_at(morning) == after_noon
}

test "setting the book back reopens a batch, and changes no order" {
  book = book_saved_after_noon()
  set_back = amended(book, :set_back, morning)
  expect (book.time_at(morning), set_back.time_at(morning)) == (after_noon, morning)
  expect set_back.entries == book.entries
}

test "a change that couldn't be read back is refused" {
  var book = small_book()
  expect not amend(
    edit book,
    call(book, once(lark, sourdough, wednesday, 10_000), morning),
    morning,
  )
}

test "an order can't be saved as billing, nor billing as an order" {
  var book = small_book()
  price = priced(none, sourdough, monday, 2.00)
  expect not amend(edit book, :billing(once(lark, sourdough, monday + 9, 1), ""), morning)
  expect not amend(edit book, call(book, price, morning), morning)
  expect amend(edit book, :billing(price, ""), morning)
}
