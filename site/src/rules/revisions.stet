// A new weekly pattern, from a chosen day on. It's drawn up as though no bread that's discontinued
// after that day had been yet, so it doesn't matter which of the two was entered first.
import ./book { Book }
import ./days { Day, Span, Stamp, Weekday, last_day, sunday, weekday_of }
import ./endings { baked_as }
import ./entry { Cell, CustomerId, Ending, Week, WeeklyLine }
import ./patterns { Planned }
import ./plans { Plans }
import ./product { ProductId, max_lead_days }

// One bread's row in the form. `started` has the days from `start` on that are past the cutoff of
// whichever bread goes out for it.
pub data Revision {
  customer: CustomerId,
  key product: ProductId,
  start: Day,
  started: List<Day>,
  week: Week,
  later: List<Planned>,
}

// There's one for each product that can still be ordered from `start`, or that carries over.
pub fn revisions(book: Book, customer: CustomerId, start: Day, now: Stamp) -> List<Revision> {
  (standing, plans) = (endings.standing(book), Plans(book, customer))
  book.product_ids().filter_map(product => {
    revision(book, standing, plans, Cell { customer, product, day: max(start, now.day) }, now)
  })
}

// `first` is the cell on the day when the pattern starts.
fn revision(book: Book, standing: [Ending], plans: Plans, first: Cell, now: Stamp) -> Revision? {
  Cell { customer, product, day: start } = first
  var started = List<Day>()
  for day in start..=now.day + max_lead_days {
    if book.is_started(baked_as(standing, Cell { ..first, day }), day, now) { started.push(day) }
  }

  if standing.first_where(it => it.product == product) is some(ending) {
    is_replaced = ending.replacement_for(customer) is not none
    if ending.from <= (if is_replaced { start } else { next_open(started, start) }) { return none }
  }

  week = plans.week_on(first, start)
  var later = List<Planned>(), held = (copy week, false)
  for day in book.turning_days(customer, start).filter(it => it > start) {
    next = (plans.week_on(first, day), plans.is_whole(first, day))
    if next != held or plans.has_change_on(first, day) {
      later.push(Planned { from: day, week: next.0 })
    }

    held = next
  }

  Revision { customer, product, start, started, week, later }
}

fn next_open(started: [Day], from: Day) -> Day {
  var day = from
  while started.has(day) { day += 1 }
  day
}

// Whether a fast clock made some of this pattern late for a day that's open again. Then it's worth
// entering again, just as it is.
pub fn Revision.has_missed_an_open_day(self, book: Book) -> Bool {
  standing = endings.standing(book)
  until = @later.first()?.from else last_day + 1
  book.turning_days(@customer, @start).any(day => {
    day < until
      and not @started.has(day)
      and not missed_boxes(book, @baked(standing, day)).is_empty()
  })
}

fn Revision.baked(self, standing: [Ending], day: Day) -> Cell {
  own = Cell { customer: @customer, product: @product, day }
  Cell { ..own, product: baked_as(standing, own) }
}

// Of the two numbers that a day can go by, those that were asked for too late.
fn missed_boxes(book: Book, cell: Cell) -> List<Weekday> {
  (held, asked) = (book.makeup(cell).order().week, book.makeup(cell, reading: :asked).order().week)
  boxes: List<Weekday> = [weekday_of(cell.day), sunday]
  boxes.filter(box => held[box] != asked[box])
}

// A new week holds until the next one that's planned, unless it's meant to replace those too. So a
// small correction today can't wipe out next month's pattern.
pub fn Revision.lines_for(self, book: Book, week: Week, replaces_later: Bool) -> List<WeeklyLine> {
  claim if not replaces_later and @later.first() is some(plan) {
    every line in result { line.days.last < plan.from or line.keeps_later }
  }

  standing = endings.standing(book)
  first = Cell { customer: @customer, product: @product, day: @start }
  next = if replaces_later { none } else { @later.first()?.from }
  until = next else last_day + 1
  all_open = (@started.last() else @start - 1) + 1

  // A number that came too late for a started day stays so, unless it's been changed again.
  var spans = List<Span>()
  for day in @start..min(all_open, until) {
    baked = @baked(standing, day)
    meant = @later.last_where(it => it.from <= day)?.week else @week
    own = book.makeup(baked).order().weekday(day)
    if not @started.has(day)
        or week[own] != meant[own]
        or missed_boxes(book, baked).all(box => week[box] != meant[box]) {
      spans.push(Span { first: day, last: day })
    }
  }

  if all_open < until { spans.push(Span { first: all_open, last: until - 1 }) }
  asked_until = next.map(day => day - 1)
  var lines =
    spans.map(days => WeeklyLine { product: @product, week, days, asked_from: @start, asked_until })

  // A whole number gives way on a day with a one-time change, and this is what's beneath it there.
  if next is some(day) and Plans(book, @customer).is_whole(first, day) {
    days = Span { first: day, last: last_day }
    lines.push(WeeklyLine { product: @product, week, days, asked_from: @start, keeps_later: true })
  }

  lines
}
