// Checks a book that comes from a file or from the browser's storage, where anyone could have
// edited it. The rest of the page relies on its ids being real, and its numbers of a sane size.
import time
import ./book { Book }
import ./days { Day, Span, days_of }
import ./entry { Change, CustomerId, Entry }
import ./issues { Issue }
import ./pieces { max_pieces }
import ./product { ProductId }

pub fn is_sound(book: Book) -> Bool { book.entries.all(entry => is_sound_entry(book, entry)) }

fn is_sound_entry(book: Book, entry: Entry) -> Bool {
  entry.first_open.size <= book.products.size
    and entry.first_open.all(is_day)
    and is_sound_change(book, entry.change)
}

pub fn is_sound_change(book: Book, change: Change) -> Bool {
  match change {
    :weekly(weekly) => has_customer(book, weekly.customer) and weekly.lines.all(line => {
      has_product(book, line.product)
        and is_span(line.days)
        and is_day(line.pattern_start())
        // Replacements can add a café's orders of every bread together.
        and line.week.all(count => count.ceil_div(max_pieces) <= book.products.size)
    })
    :once(once) => has_customer(book, once.customer)
      and is_day(once.day)
      and once.lines.all(line => {
        has_product(book, line.product) and (line.quantity else 0) <= max_pieces
      })
    :pause(pause) => has_customer(book, pause.customer) and is_span(pause.days)
    :holiday(holiday) => is_span(holiday.days)
    :ending(ending) | :called_off(ending) => has_product(book, ending.product)
      and is_day(ending.from)
      and ending.replacements.all(it => {
        has_customer(book, it.customer)
          and has_product(book, it.product)
          and it.product != ending.product
      })
    :price(it) => has_product(book, it.product)
      and is_day(it.from)
      and if it.customer is some(own) { has_customer(book, own) } else { it.price is not none }
    :credit(it) =>
      has_customer(book, it.customer) and has_product(book, it.product) and is_day(it.day)
    :issue(issue) => is_sound_issue(book, issue)
  }
}

// No form can make a number this large, and sums of smaller ones don't overflow.
const wild = 1_000_000_000

fn is_sound_issue(book: Book, issue: Issue) -> Bool {
  1 <= issue.first_number < wild
    and (issue.issued_on is not some(day) or is_day(day))
    and issue.breads.size <= book.products.size
    and issue.statements.value.all(statement => {
      has_customer(book, statement.customer) and statement.runs.all(run => {
        Int(run.heading.product) < issue.breads.size
          and is_day(run.first)
          and run.packed.all(number => -wild < number < wild)
          and run.last() <= days_of(issue.month).last
      })
    })
}

fn has_customer(book: Book, id: CustomerId) -> Bool { Int(id) < book.customers.size }
fn has_product(book: Book, id: ProductId) -> Bool { Int(id) < book.products.size }
fn is_day(day: Day) -> Bool { time.DayNumber.of(day) is not none }
fn is_span(days: Span) -> Bool { is_day(days.first) and is_day(days.last) }
