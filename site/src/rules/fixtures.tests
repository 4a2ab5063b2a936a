// A small book for the rules' tests. Day 4 is a Monday.
import json
import time { YearMonth }
import ./book { Book, Customer }
import ./days { Day, Span, Stamp, last_day }
import ./entry { Change, Count, CustomerId, Holiday, Once, OnceLine, Opening, Pause }
import ./entry { Credit, Ending, NewPrice, Replacement, Week, Weekly, WeeklyLine }
import ./money { Price }
import ./product { Cutoff, ProductId, Recipe }
import ./revisions { revisions }

pub const monday = 4
pub const noon = 12 * 60
pub const morning = Stamp { day: monday, minute: 9 * 60 }

pub const lark = CustomerId(0)
pub const wren = CustomerId(1)
pub const sourdough = ProductId(0)
pub const rolls = ProductId(1)
pub const rye = ProductId(2)

// As today's form writes it, for all the days from `first` on.
pub fn pattern(customer: CustomerId, product: ProductId, week: Week, first: Day) -> Change {
  days = Span { first, last: last_day }
  :weekly(Weekly { customer, lines: [WeeklyLine { product, week, days, asked_from: first }] })
}

// As it was saved before patterns carried over. It only differs from `pattern` after an ending.
pub fn old_version_pattern(
  customer: CustomerId,
  product: ProductId,
  week: Week,
  first: Day = 0,
) -> Change {
  days = Span { first, last: last_day }
  :weekly(Weekly { customer, lines: [WeeklyLine { product, week, days }] })
}

const every_box: List<Int> = [0, 1, 2, 3, 4, 5, 6]

// Goes through Lark's pattern form, typing the week's numbers into `boxes` and leaving the others
// as they're shown. Returns false if the form has no row for that bread.
pub fn enter_pattern(
  edit book: Book,
  product: ProductId,
  week: Week,
  start: Day,
  boxes: [Int] = every_box,
  replaces_plans: Bool = false,
  now: Stamp = morning,
) -> Bool {
  row = revisions(book, lark, start, now).first_where(it => it.product == product) else return false
  var typed: Week = copy row.asked_week
  for box in boxes { typed[box] = week[box] }
  lines = row.lines_for(book, typed, replaces_plans)
  book.write(:weekly(Weekly { customer: lark, lines }), now)
  true
}

// The same number on every day.
pub fn daily(count: Count) -> Week { List.filled(7, count) }

pub fn once(customer: CustomerId, product: ProductId, day: Day, quantity: Count?) -> Change {
  :once(Once { customer, day, lines: [OnceLine { product, quantity }] })
}

pub fn pause(customer: CustomerId, first: Day, last: Day, is_away: Bool = true) -> Change {
  :pause(Pause { customer, days: Span { first, last }, is_away })
}

pub fn holiday(first: Day, last: Day, opening: Opening) -> Change {
  :holiday(Holiday { days: Span { first, last }, opening })
}

pub fn ending(product: ProductId, from: Day, swaps: [(CustomerId, ProductId)]) -> Change {
  replacements = swaps.map(((customer, other)) => Replacement { customer, product: other })
  :ending(Ending { product, from, replacements })
}

pub fn called_off(change: Change) -> Change {
  :ending(it) = change else panic("only an ending can be called off")
  :called_off(it)
}

pub fn priced(customer: CustomerId?, product: ProductId, from: Day, price: Price?) -> Change {
  :price(NewPrice { customer, product, from, price })
}

pub fn credited(customer: CustomerId, product: ProductId, day: Day, pieces: Count) -> Change {
  :credit(Credit { customer, product, day, pieces })
}

// Sourdough and rye close at noon two days ahead, and rolls at noon the day before.
pub fn small_book() -> Book {
  var book = Book()
  for name in ["Lark", "Wren"] { _ = book.add_customer(Customer { name }) }
  for (name, tray, days_before) in [("Sourdough", 8, 2), ("Rolls", 12, 1), ("Rye", 6, 2)] {
    cutoff = Cutoff { days_before, minute: noon }
    _ = book.add_product(Recipe { name, shape: :boule, tray, cutoff })
  }

  long_ago = Stamp { day: -20, minute: 0 }
  book.write(old_version_pattern(lark, sourdough, [1, 2, 3, 4, 5, 6, 7]), long_ago)
  book.write(old_version_pattern(lark, rolls, [10, 10, 10, 10, 10, 20, 0]), long_ago)
  book.write(old_version_pattern(wren, sourdough, [8, 8, 8, 8, 8, 0, 0]), long_ago)
  book
}

// As it was saved when a change was late for every started order, whether that was listed or not.
pub fn from_an_earlier_version(book: Book) -> Book {
  json.try_decode<Book>(json.encode(book).replace(`,"listed":true`, ""))
    else panic("an earlier version's book can be read")
}

// A customer's deliveries in the week that begins on `first`.
pub fn week_of(
  book: Book,
  customer: CustomerId,
  product: ProductId,
  first: Day = monday,
) -> List<Int> {
  List.filled_by(7, offset => book.quantity(customer, product, first + offset))
}

// The small book's Monday is the 5th of the first.
pub const january = YearMonth { year: 1970, month: 1 }
pub const february = YearMonth { year: 1970, month: 2 }
pub const march = YearMonth { year: 1970, month: 3 }

// The small book, with sourdough at $2 and rolls at 50 cents. Rye has no price.
pub fn priced_book() -> Book {
  var book = small_book()
  book.write(priced(none, sourdough, 0, 2.00), morning)
  book.write(priced(none, rolls, 0, 0.50), morning)
  book
}
