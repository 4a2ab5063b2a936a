// A café's weekly patterns can be read in two ways, and this file has the first.
//
// - As they're delivered, for the cafés' screens. That's a `Pattern`. A cutoff may have held one
//   up, and a switch may add another bread to it. It lists just the days when the numbers change.
// - As they were asked for, for the form. That's a `Revision`, in revisions.stet. It knows nothing
//   of cutoffs or of switches still to come, so that a new pattern means the same at any hour. It
//   lists the plans that plans.stet finds, even one that repeats the numbers before it.
//
// A revision is saved as lines: one for each day up to the last that's started, one for the days
// from there to the next plan, and one more if that plan is a whole number. makeup.stet applies
// them.
import ./book { Book }
import ./days { Day, Stamp }
import ./endings
import ./entry { CustomerId, Week }
import ./product { ProductId }

pub data WeekChange { from: Day, week: Week }

// `from` is never a day whose batch has been started. `changes` are those that come after it.
pub data Pattern {
  key product: ProductId,
  from: Day,
  delivered_week: Week,
  changes: List<WeekChange>,
  discontinued_from: Day?,
}

// There's one for each product that can still be ordered by then.
pub fn patterns(book: Book, customer: CustomerId, from: Day, now: Stamp) -> List<Pattern> {
  book.product_ids().filter_map(product => {
    pattern(book, customer, product, max(from, book.product(product).first_open(now)))
  })
}

fn pattern(book: Book, customer: CustomerId, product: ProductId, from: Day) -> Pattern? {
  discontinued_from = endings.discontinued_from(book, product)
  if discontinued_from is some(end) and end <= from { return none }

  delivered_week = book.order(customer, product, from).week
  var changes = List<WeekChange>()
  for day in book.turning_days(customer, from) {
    order = book.order(customer, product, day)
    if order.is_discontinued { break }
    if order.week != (changes.last()?.week else delivered_week) {
      changes.push(WeekChange { from: day, week: order.week })
    }
  }

  Pattern { product, from, delivered_week, changes, discontinued_from }
}
