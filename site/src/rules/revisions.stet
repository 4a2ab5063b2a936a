// A new weekly pattern, from a chosen day on. It's drawn up as though no bread that's discontinued
// after that day had been yet, so it doesn't matter which of the two was entered first.
// patterns.stet tells how this differs from what the cafés' screens show.
import ./book { Book }
import ./days { Day, Span, Stamp, Weekday, last_day, sunday, weekday_of }
import ./endings { baked_as }
import ./entry { Cell, CustomerId, Ending, Week, WeeklyLine }
import ./plans { AskedPatterns, Plan }
import ./product { ProductId, max_lead_days }

// One bread's row in the form. `started` has the days from `start` on that are past the cutoff of
// whichever bread goes out for it. `asked_week` is the pattern that was asked for on `start`.
pub data Revision {
  customer: CustomerId,
  key product: ProductId,
  start: Day,
  started: List<Day>,
  asked_week: Week,
  plans: List<Plan>,
}

// There's one for each product that can still be ordered from `start`, or that carries over.
pub fn revisions(book: Book, customer: CustomerId, start: Day, now: Stamp) -> List<Revision> {
  (standing, asked) = (endings.standing(book), AskedPatterns(book, customer))
  book.product_ids().filter_map(product => {
    revision(book, standing, asked, Cell { customer, product, day: max(start, now.day) }, now)
  })
}

// `first` is the cell on the day when the pattern starts.
fn revision(
  book: Book,
  standing: [Ending],
  asked: AskedPatterns,
  first: Cell,
  now: Stamp,
) -> Revision? {
  Cell { customer, product, day: start } = first
  var started = List<Day>()
  for day in start..=now.day + max_lead_days {
    if book.is_started(baked_as(standing, Cell { ..first, day }), day, now) { started.push(day) }
  }

  if standing.first_where(it => it.product == product) is some(ending) {
    is_replaced = ending.replacement_for(customer) is not none
    if ending.from <= (if is_replaced { start } else { next_open(started, start) }) { return none }
  }

  (asked_week, plans) = asked.week_and_plans(book, first)
  Revision { customer, product, start, started, asked_week, plans }
}

fn next_open(started: [Day], from: Day) -> Day {
  var day = from
  while started.has(day) { day += 1 }
  day
}

// Whether a fast clock made some of this pattern late for a day that's open again. Then it's worth
// entering again, just as it is.
pub fn Revision.has_missed_an_open_day(self, book: Book) -> Bool {
  standing = endings.standing(book)
  until = @plans.first()?.from else last_day + 1
  book.turning_days(@customer, @start).any(day => {
    day < until
      and not @started.has(day)
      and not missed_boxes(book, @baked(standing, day)).is_empty()
  })
}

fn Revision.baked(self, standing: [Ending], day: Day) -> Cell {
  own = Cell { customer: @customer, product: @product, day }
  Cell { ..own, product: baked_as(standing, own) }
}

// Of the two numbers that a day can go by, those that were asked for too late.
fn missed_boxes(book: Book, cell: Cell) -> List<Weekday> {
  (held, asked) = (book.makeup(cell).order().week, book.makeup(cell, reading: :asked).order().week)
  boxes: List<Weekday> = [weekday_of(cell.day), sunday]
  boxes.filter(box => held[box] != asked[box])
}

// A new week holds until the next plan, unless it's meant to replace the plans too. So a small
// correction today can't wipe out next month's pattern.
pub fn Revision.lines_for(self, book: Book, week: Week, replaces_plans: Bool) -> List<WeeklyLine> {
  claim if not replaces_plans and @plans.first() is some(plan) {
    every line in result { line.days.last < plan.from or line.keeps_later }
  }

  next: read Plan? = if replaces_plans { none } else { @plans.first() }
  asked_until = next.map(plan => plan.from - 1)
  var lines = @spans_for(book, week, next?.from else last_day + 1).map(days => {
    WeeklyLine { product: @product, week, days, asked_from: @start, asked_until }
  })

  if next is some(plan) and plan.is_whole { lines.push(@line_beneath(plan, week)) }
  lines
}

// The days before `until` that get the new week. Up to the last that's started, each is by itself.
fn Revision.spans_for(self, book: Book, week: Week, until: Day) -> List<Span> {
  standing = endings.standing(book)
  all_open = (@started.last() else @start - 1) + 1
  var spans = List<Span>()
  for day in @start..min(all_open, until) {
    if not @started.has(day) or not @stays_too_late(book, @baked(standing, day), week) {
      spans.push(Span { first: day, last: day })
    }
  }

  if all_open < until { spans.push(Span { first: all_open, last: until - 1 }) }
  spans
}

// A number that came too late for a started day stays so, unless it or the day's own number has
// been changed again.
fn Revision.stays_too_late(self, book: Book, baked: Cell, week: Week) -> Bool {
  asked = @plans.last_where(plan => plan.from <= baked.day)?.week else @asked_week
  own = book.makeup(baked).order().weekday(baked.day)
  week[own] == asked[own] and missed_boxes(book, baked).any(box => week[box] == asked[box])
}

// A whole number gives way on a day with a one-time change, and this is what's beneath it there.
fn Revision.line_beneath(self, whole: Plan, week: Week) -> WeeklyLine {
  days = Span { first: whole.from, last: last_day }
  WeeklyLine { product: @product, week, days, asked_from: @start, keeps_later: true }
}
