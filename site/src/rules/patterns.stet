// A customer's weekly patterns: the one that holds on a day, and those that are planned after it.
import ./book { Book }
import ./days { Day, Stamp }
import ./endings
import ./entry { CustomerId, Week }
import ./product { ProductId }

pub data Planned { from: Day, week: Week }

// `week` is what holds on `from`, which is never a day whose batch has been started.
pub data Pattern { key product: ProductId, from: Day, week: Week, later: List<Planned>, ends: Day? }

// There's one for each product that can still be ordered by then.
pub fn patterns(book: Book, customer: CustomerId, from: Day, now: Stamp) -> List<Pattern> {
  book.product_ids().filter_map(product => {
    pattern(book, customer, product, max(from, book.product(product).first_open(now)))
  })
}

fn pattern(book: Book, customer: CustomerId, product: ProductId, from: Day) -> Pattern? {
  ends = endings.discontinued_from(book, product)
  if ends is some(end) and end <= from { return none }

  week = book.order(customer, product, from).week
  var later = List<Planned>()
  for day in book.turning_days(customer, from) {
    order = book.order(customer, product, day)
    if order.is_discontinued { break }
    if order.week != (later.last()?.week else week) {
      later.push(Planned { from: day, week: order.week })
    }
  }

  Pattern { product, from, week, later, ends }
}
