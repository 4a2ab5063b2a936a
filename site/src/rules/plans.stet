// A café's weekly patterns as they were meant, each from the day that was asked for. No cutoff has
// a say here, so what counts as a plan doesn't depend on the hour.
import ./book { Book }
import ./days { Day, Span }
import ./endings
import ./entry { Cell, Change, CustomerId, Ending, Entry, Week, Weekly, WeeklyLine }
import ./makeup { Makeup, resolve }

pub type Plans { entries: List<Entry>, standing: List<Ending> }

pub fn Plans.new(book: Book, customer: CustomerId) -> Plans {
  entries = book.entries.filter_map(entry => match entry.change {
    :weekly(weekly) if weekly.customer == customer => {
      lines = weekly.lines.map(line => as_asked(line))
      Entry { ..copy entry, change: :weekly(Weekly { ..weekly, lines }) }
    }
    :ending(_) | :called_off(_) => entry
    else => none
  })

  Plans { entries, standing: endings.standing(book) }
}

// With all the days for which its pattern was asked for, even the started ones that were left out.
fn as_asked(line: WeeklyLine) -> WeeklyLine {
  if line.keeps_later { return line }
  first = min(line.pattern_start(), line.days.first)
  last = max(line.asked_until else line.days.last, line.days.last)
  WeeklyLine { ..line, days: Span { first, last } }
}

fn meant(entries: [Entry], cell: Cell, without: [Ending]) -> Makeup {
  concerned = entries.filter(entry => entry.change.concerns(cell.customer, cell.day))
  resolve(concerned, :asked, cell, without: without)
}

// In each of these, `first` is the cell on the day when a new pattern starts. The switches that
// come after it are left out.
fn Plans.makeup_on(self, first: Cell, day: Day) -> Makeup {
  meant(@entries, Cell { ..first, day }, @standing.filter(ending => ending.from > first.day))
}

pub fn Plans.week_on(self, first: Cell, day: Day) -> Week { @makeup_on(first, day).order().week }

// Whether the day has a later pattern that's the whole number for one of those switches.
pub fn Plans.is_whole(self, first: Cell, day: Day) -> Bool {
  if not @standing.any(ending => first.day < ending.from <= day) { return false }
  own = @standing.filter(ending => ending.product == first.product)
  shares = meant(@entries, Cell { ..first, day }, own).usual
  shares[0].starts_after(first.day) and shares.any(share => {
    share.route.any(it => it.into == first.product and it.from > first.day and it.is_covered)
  })
}

// Whether a pattern starts on this day that was a change when it was entered, even if the one
// before it has come to have the same numbers since.
pub fn Plans.has_change_on(self, first: Cell, day: Day) -> Bool {
  @makeup_on(first, day).usual.any(share => {
    share.starts == day
      and not share.is_covered()
      and not @was_put_back(Cell { ..first, product: share.product, day })
  })
}

// Whether the last pattern to start on the cell's day just gave it the numbers of the day before.
fn Plans.was_put_back(self, cell: Cell) -> Bool {
  at = @entries.find_last_where(entry => starts_pattern(entry.change, cell))
    else panic("a share has its start from a pattern")
  then = @entries[..at + 1]
  pending = then.filter_map(entry => {
    if entry.change is :ending(ending) and ending.from > cell.day { ending } else { none }
  })

  meant(then, cell, pending).order().week
    == meant(then, Cell { ..cell, day: cell.day - 1 }, pending).order().week
}

fn starts_pattern(change: Change, cell: Cell) -> Bool {
  change is :weekly(weekly)
    and weekly.lines.any(line => line.product == cell.product and line.pattern_start() == cell.day)
}
