// A customer's weekly patterns: the one that holds on a day, and those that are planned after it.
import ./book { Book }
import ./days { Day, Span, Stamp, last_day }
import ./endings
import ./entry { CustomerId, Week, WeeklyLine }
import ./product { ProductId }

pub data Planned { from: Day, week: Week }

// `week` is what holds on `from`, which is never a day whose batch has been started.
pub data Pattern {
  customer: CustomerId,
  key product: ProductId,
  from: Day,
  week: Week,
  later: List<Planned>,
  ends: Day?,
}

// There's one for each product that can still be ordered by then.
pub fn patterns(book: Book, customer: CustomerId, from: Day, now: Stamp) -> List<Pattern> {
  book.product_ids().filter_map(product => {
    pattern(book, customer, product, max(from, book.product(product).first_open(now)))
  })
}

fn pattern(book: Book, customer: CustomerId, product: ProductId, from: Day) -> Pattern? {
  ends = endings.discontinued_from(book, product)
  if ends is some(end) and end <= from { return none }

  week = book.order(customer, product, from).week
  var later = List<Planned>()
  for day in book.turning_days(customer, from) {
    order = book.order(customer, product, day)
    if order.is_discontinued { break }
    if order.week != (later.last()?.week else week) {
      later.push(Planned { from: day, week: order.week })
    }
  }

  Pattern { customer, product, from, week, later, ends }
}

// A new week holds until the next one that's planned, unless it's meant to replace those too. So a
// small correction today can't wipe out next month's pattern, or a replacement that's on its way.
pub fn Pattern.lines_for(
  self,
  book: Book,
  week: Week,
  start: Day,
  replaces_later: Bool,
) -> List<WeeklyLine> {
  next = if replaces_later { none } else { @later.first()?.from }
  until = next else (@ends else last_day + 1)

  // A started day may have an older pattern than this one, so it's left out unless its own number
  // has been changed.
  var spans = List<Span>()
  for day in start..@from {
    weekday = book.order(@customer, @product, day).weekday(day)
    if week[weekday] != @week[weekday] { spans.push(Span { first: day, last: day }) }
  }

  spans.push(Span { first: @from, last: until - 1 })
  spans.map(days => WeeklyLine { product: @product, week, days })
}
