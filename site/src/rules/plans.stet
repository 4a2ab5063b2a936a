// Finds a café's plans, which are the patterns that were asked for from a later day than a new one.
// No cutoff has a say here, so what counts as a plan doesn't depend on the hour.
import ./book { Book }
import ./days { Day, Span }
import ./endings
import ./entry { Cell, Change, CustomerId, Ending, Entry, Week, Weekly, WeeklyLine }
import ./makeup { Makeup, resolve }

// With `is_whole`, it's the whole number for a switch that comes after the new pattern starts.
pub data Plan { from: Day, week: Week, is_whole: Bool = false }

// A café's weekly patterns, each on all the days for which it was asked for.
pub type AskedPatterns { entries: List<Entry>, standing: List<Ending> }

pub fn AskedPatterns.new(book: Book, customer: CustomerId) -> AskedPatterns {
  entries = book.entries.filter_map(entry => match entry.change {
    :weekly(weekly) if weekly.customer == customer => {
      lines = weekly.lines.map(line => as_asked(line))
      Entry { ..copy entry, change: :weekly(Weekly { ..weekly, lines }) }
    }
    :ending(_) | :called_off(_) => entry
    else => none
  })

  AskedPatterns { entries, standing: endings.standing(book) }
}

// With all the days for which its pattern was asked for, even the started ones that were left out.
fn as_asked(line: WeeklyLine) -> WeeklyLine {
  if line.keeps_later { return line }
  first = min(line.pattern_start(), line.days.first)
  last = max(line.asked_until else line.days.last, line.days.last)
  WeeklyLine { ..line, days: Span { first, last } }
}

fn asked_makeup(entries: [Entry], cell: Cell, without: [Ending]) -> Makeup {
  concerned = entries.filter(entry => entry.change.concerns(cell.customer, cell.day))
  resolve(concerned, :asked, cell, without: without)
}

// In each of these, `first` is the cell on the day when a new pattern starts. The switches that
// come after it are left out.
pub fn AskedPatterns.week_and_plans(self, book: Book, first: Cell) -> (Week, List<Plan>) {
  week = @week_on(first, first.day)
  var plans = List<Plan>(), before = Plan { from: first.day, week }
  for day in book.turning_days(first.customer, first.day).filter(it => it > first.day) {
    plan = Plan { from: day, week: @week_on(first, day), is_whole: @is_whole(first, day) }
    if plan.week != before.week or plan.is_whole != before.is_whole or @has_change_on(first, day) {
      plans.push(plan)
    }

    before = plan
  }

  (week, plans)
}

fn AskedPatterns.makeup_on(self, first: Cell, day: Day) -> Makeup {
  asked_makeup(@entries, Cell { ..first, day }, @standing.filter(ending => ending.from > first.day))
}

fn AskedPatterns.week_on(self, first: Cell, day: Day) -> Week {
  @makeup_on(first, day).order().week
}

// Whether the day has a later pattern that's the whole number for one of those switches.
fn AskedPatterns.is_whole(self, first: Cell, day: Day) -> Bool {
  if not @standing.any(ending => first.day < ending.from <= day) { return false }
  own = @standing.filter(ending => ending.product == first.product)
  shares = asked_makeup(@entries, Cell { ..first, day }, own).usual
  shares[0].starts_after(first.day) and shares.any(share => {
    share.route.any(it => it.into == first.product and it.from > first.day and it.is_covered)
  })
}

// Whether a pattern starts on this day that was a change when it was entered, even if the one
// before it has come to have the same numbers since.
fn AskedPatterns.has_change_on(self, first: Cell, day: Day) -> Bool {
  @makeup_on(first, day).usual.any(share => {
    share.starts == day
      and not share.is_covered()
      and not @was_put_back(Cell { ..first, product: share.product, day })
  })
}

// Whether the last pattern to start on the cell's day just gave it the numbers of the day before.
fn AskedPatterns.was_put_back(self, cell: Cell) -> Bool {
  at = @entries.find_last_where(entry => starts_pattern(entry.change, cell))
    else panic("a share has its start from a pattern")
  then = @entries[..at + 1]
  pending = then.filter_map(entry => {
    if entry.change is :ending(ending) and ending.from > cell.day { ending } else { none }
  })

  asked_makeup(then, cell, pending).order().week
    == asked_makeup(then, Cell { ..cell, day: cell.day - 1 }, pending).order().week
}

fn starts_pattern(change: Change, cell: Cell) -> Bool {
  change is :weekly(weekly)
    and weekly.lines.any(line => line.product == cell.product and line.pattern_start() == cell.day)
}
