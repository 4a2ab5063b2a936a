// How days and times are written on the page.
import locale
import time
import ./office
import ./rules/days { Day, Minute, Span, Stamp, Weekday, date_of, last_day, weekday_of }
import ./rules/entry { Cell, CustomerId, NewPrice, Opening, Week }
import ./rules/issues { Issue }
import ./rules/money { Usd }
import ./rules/product { Cutoff, ProductId }
import ./rules/stretches { Stretch }
import ./rules/switches { WholeNumber }
import ./rules/terms { Due }

pub fn weekday(index: Weekday, short: Bool = true) -> Text {
  locale.weekday_name(index + 1, short: short)
}

// As in "Wed, Mar 3". Another year is named, so that a slip in it gets noticed.
pub fn day(it: Day) -> Text { day_in(date_of(office.today).year, it) }

// It names any year but the given one.
pub fn day_in(year: Int?, it: Day) -> Text {
  date = locale.date(date_of(it), if date_of(it).year == year { :month_and_day } else { :medium })
  "{weekday(weekday_of(it))}, {date}"
}

// As in "Mar 3, 2027".
pub fn full_date(it: Day) -> Text { locale.date(date_of(it)) }

pub fn month(it: time.YearMonth) -> Text { locale.date(it.first_day(), :month_and_year) }

pub fn span(days: Span) -> Text {
  if days.first == days.last { return "on {day(days.first)}" }
  if days.last == last_day { return "from {day(days.first)} until further notice" }
  "from {day(days.first)} to {day(days.last)}"
}

pub fn time_of_day(minute: Minute) -> time.TimeOfDay {
  time.TimeOfDay.from_ms_since_midnight(minute * 60_000)
}

pub fn clock(minute: Minute) -> Text { locale.time(time_of_day(minute)) }

// As in "tomorrow 2:00 PM" or "Wed, Mar 3, 2:00 PM".
pub fn moment(at: Stamp) -> Text {
  match at.day - office.today {
    -1 => "yesterday {clock(at.minute)}"
    0 => "today {clock(at.minute)}"
    1 => "tomorrow {clock(at.minute)}"
    else => dated_moment(at)
  }
}

// As in "Wed, Mar 3, 2:00 PM", which is still true on the next morning's paper.
pub fn dated_moment(at: Stamp) -> Text { "{day(at.day)}, {clock(at.minute)}" }

// As in "Mar 3, 2027, 2:00 PM", for when it's in doubt which day is today.
pub fn date_and_time(at: Stamp) -> Text { "{full_date(at.day)}, {clock(at.minute)}" }

pub fn trays(count: Int) -> Text { count.with_noun("tray", "trays") }

pub fn money(sum: Usd) -> Text { locale.money(sum, "USD") }

// As in "$1.30 from Mon, Feb 8".
pub fn dated_price(it: NewPrice) -> Text {
  "{it.price.map(price => money(price)) else "List price"} from {day(it.from)}"
}

// As in "nos. 1 to 6".
pub fn numbers(issue: Issue) -> Text {
  match issue.statements.value.size {
    0 => "no statements"
    1 => "no. {issue.first_number}"
    else => "nos. {issue.first_number} to {issue.next_number() - 1}"
  }
}

pub fn due(it: Due) -> Text {
  match it {
    :by(last) => "Due by {full_date(last)}"
    :after_issue(0) => "Due on issue"
    :after_issue(days) => "Due {days.with_noun("day", "days")} after issue"
  }
}

pub fn holiday_name(holiday: Stretch) -> Text {
  if holiday.note.is_blank() { "Holiday" } else { holiday.note }
}

pub table opening(it: Opening) -> Str {
  :as_usual    => "open as usual"
  :closed      => "the bakery is closed"
  :like_sunday => "cafés get their Sunday orders"
}

pub fn lead(days_before: Int) -> Text {
  match days_before {
    0 => "The same day"
    1 => "The day before"
    else => "{days_before} days before"
  }
}

pub fn cutoff(it: Cutoff) -> Text { "{lead(it.days_before)}, {clock(it.minute)}" }

// As in "Mon–Thu 6, Fri 8, Sun 2".
pub fn week(counts: Week) -> Text {
  var runs = List<Text>(), first: Weekday = 0
  for last in 0..=6 {
    if last < 6 and counts[last + 1] == counts[last] { continue }
    days = if first == last { weekday(first) } else { "{weekday(first)}–{weekday(last)}" }
    if counts[last] > 0 { runs.push("{days} {counts[last]}") }
    if last < 6 { first = last + 1 }
  }

  if runs.is_empty() { "none" } else { runs.join(", ") }
}

pub fn cafe(id: CustomerId) -> Text { office.book.customer(id).name }
pub fn bread(id: ProductId) -> Text { office.book.product(id).recipe.name }

// As in "50 × Cinnamon bun on Mon, Apr 5" or "Cinnamon bun from Mon, Apr 12: Mon–Fri 25".
pub fn whole_number(it: WholeNumber) -> Text {
  match it.amount {
    :once(count) => "{count} × {bread(it.product)} on {day(it.day)}"
    :weekly(counts) => "{bread(it.product)} from {day(it.day)}: {week(counts)}"
  }
}

// As in "12 × Croissant".
pub fn amount(cell: Cell) -> Text {
  quantity = office.book.quantity(cell.customer, cell.product, cell.day)
  "{quantity} × {bread(cell.product)}"
}

pub fn capitalized(text: Str) -> Text {
  initial = text.first_bytes(1)
  "{initial.upper_ascii()}{text.strip_prefix(initial) else ""}"
}

// As in "Wed 3".
pub fn short_day(it: Day) -> Text {
  if it == office.today { "Today" } else { "{weekday(weekday_of(it))} {date_of(it).day}" }
}

pub fn time_left(until: Stamp) -> Text {
  "in {locale.duration(Duration.from_ms(office.now.minutes_until(until) * 60_000))}"
}
