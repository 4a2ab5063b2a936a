// A new weekly pattern, from a chosen day on. It's drawn up as though no bread that's discontinued
// after that day had been yet, so it doesn't matter which of the two was entered first.
import ./book { Book }
import ./days { Day, Span, Stamp, last_day }
import ./endings { baked_as }
import ./entry { Cell, CustomerId, Ending, Reading, Week, WeeklyLine }
import ./patterns { Planned }
import ./product { ProductId, max_lead_days }

// One bread's row in the form. `started` has the days from `start` on that are past the cutoff of
// whichever bread goes out for it.
pub data Revision {
  customer: CustomerId,
  key product: ProductId,
  start: Day,
  started: List<Day>,
  week: Week,
  later: List<Planned>,
}

// There's one for each product that can still be ordered from `start`, or that carries over.
pub fn revisions(book: Book, customer: CustomerId, start: Day, now: Stamp) -> List<Revision> {
  standing = endings.standing(book)
  book.product_ids().filter_map(product => {
    revision(book, standing, Cell { customer, product, day: max(start, now.day) }, now)
  })
}

// `first` is the cell on the day when the pattern starts.
fn revision(book: Book, standing: [Ending], first: Cell, now: Stamp) -> Revision? {
  Cell { customer, product, day: start } = first
  var started = List<Day>()
  for day in start..=now.day + max_lead_days {
    if book.is_started(baked_as(standing, Cell { ..first, day }), day, now) { started.push(day) }
  }

  var from = next_open(started, start)
  if standing.first_where(it => it.product == product) is some(ending) {
    is_replaced = ending.replacement_for(customer) is not none
    if ending.from <= (if is_replaced { start } else { from }) { return none }
  }

  while from > start and is_whole(book, standing, first, from) { from -= 1 }
  week = week_on(book, standing, first, from)
  var later = List<Planned>(), held = (copy week, false)
  for day in book.turning_days(customer, from).filter(it => it > from) {
    open = next_open(started, day)
    next = (week_on(book, standing, first, open), is_whole(book, standing, first, open))
    if next != held { later.push(Planned { from: open, week: next.0 }) }
    held = next
  }

  Revision { customer, product, start, started, week, later }
}

fn next_open(started: [Day], from: Day) -> Day {
  var day = from
  while started.has(day) { day += 1 }
  day
}

// The pattern that holds on a day, leaving out the switches that come after `first`.
fn week_on(book: Book, standing: [Ending], first: Cell, day: Day) -> Week {
  pending = standing.filter(ending => ending.from > first.day)

  // Once the bread has ended, its own cutoff has no say.
  has_ended = pending.any(ending => ending.product == first.product and ending.from <= day)
  reading: Reading = if has_ended { :asked } else { :delivered }
  book.makeup(Cell { ..first, day }, reading: reading, without: pending).order().week
}

// Whether the day has a later pattern that's the whole number for one of those switches.
fn is_whole(book: Book, standing: [Ending], first: Cell, day: Day) -> Bool {
  if not standing.any(ending => first.day < ending.from <= day) { return false }
  own = standing.filter(ending => ending.product == first.product)
  shares = book.makeup(Cell { ..first, day }, without: own).usual
  shares[0].starts_after(first.day) and shares.any(share => {
    share.route.any(it => it.into == first.product and it.from > first.day and it.is_covered)
  })
}

// A new week holds until the next one that's planned, unless it's meant to replace those too. So a
// small correction today can't wipe out next month's pattern.
pub fn Revision.lines_for(self, book: Book, week: Week, replaces_later: Bool) -> List<WeeklyLine> {
  standing = endings.standing(book)
  first = Cell { customer: @customer, product: @product, day: @start }
  next = if replaces_later { none } else { @later.first()?.from }
  until = next else last_day + 1
  all_open = (@started.last() else @start - 1) + 1

  // A started day may have an older pattern than this one, so it's left out unless its own number
  // has been changed.
  var spans = List<Span>()
  for day in @start..min(all_open, until) {
    weekday = book.order(@customer, baked_as(standing, Cell { ..first, day }), day).weekday(day)
    if week[weekday] != @week[weekday] or not @started.has(day) {
      spans.push(Span { first: day, last: day })
    }
  }

  if all_open < until { spans.push(Span { first: all_open, last: until - 1 }) }
  var lines = spans.map(days => WeeklyLine { product: @product, week, days, starts: @start })

  // A whole number gives way on a day with a one-time change, and this is what's beneath it there.
  if next is some(day) and is_whole(book, standing, first, day) {
    days = Span { first: day, last: last_day }
    lines.push(WeeklyLine { product: @product, week, days, starts: @start, keeps_later: true })
  }

  lines
}
