// Compares the statements with a price chart that has a box for every day, and from which each
// day's debt is worked out afresh. The quantities are the book's own, which model.tests checks.
import json
import time { YearMonth }
import ./amendments { amend }
import ./billing { numbered }
import ./book { Book, Customer }
import ./days { Day, Stamp, date_of, days_of }
import ./entry { Cell, Change, CustomerId, Opening }
import ./fixtures
import ./money { Usd }
import ./months { Bills, bills_for, draft }
import ./our_details { Details }
import ./product { ProductId }
import ./review { Request, late_batches }
import ./soundness { is_sound }
import ./spreadsheet { as_csv }
import ./terms { Due, terms_of }

type Who = Int where 0 <= it <= 1
type What = Int where 0 <= it <= 2
type Small = Int where 0 <= it <= 4

// A call is for some days from today, and a price or a credit for some days ago.
type Call =
  | weekly(Who, What, Small)
  | once(Who, What, Small, Small)
  | pause(Who, Small)
  | holiday(Small, Opening)
  | ending(What, Small, Who)

type Step =
  | call(Call, overrules: Bool)
  | price(Who?, What, Small, Small?)
  | credit(Who, What, Small, Small)
  | wait(Small)
  | set_back(Small)
  | issue
  | finish_the_month
  | undo
  | rename(Who)
  | details(Small?)

type Steps = List<Step> where it.size <= 14

// `starts` has the prices by their first days, with café 2 standing for the list. `stopped` says
// whether an order was closed when an overrule last altered it.
type Chart {
  starts: Map<(Int, Int, Day), Int?> = Map(),
  credits: Map<(Int, Int, Day), Int> = Map(),
  closed: Map<Day, Bool> = Map(),
  stopped: Map<Cell, Bool> = Map(),
}

fn Chart.cents_of(self, who: Int, what: Int, day: Day) -> Int? {
  for earlier in reverse -40..=day {
    if @starts.get((who, what, earlier)) is some(cents) { return cents }
  }

  none
}

// The pieces and their price.
fn Chart.debt(self, book: Book, who: Int, what: Int, day: Day) -> (Int, Int?) {
  order = book.order(CustomerId(who), ProductId(what), day)
  stood = book.order(CustomerId(who), ProductId(what), day, reading: :at_cutoff).quantity(day)
  cell = Cell { customer: CustomerId(who), product: ProductId(what), day }
  is_closed =
    (@closed.get(day) else false) or (@stopped.get(cell) else false) or order.opening == :closed
  charged = if is_closed { order.quantity(day) } else { max(order.quantity(day), stood) }
  pieces = max(0, charged - (@credits.get((who, what, day)) else 0))
  own = @cents_of(who, what, day)
  (pieces, if own is none { @cents_of(2, what, day) } else { own })
}

// `charts` has the chart after each entry that could be undone.
type Office {
  book: Book,
  today: Day,
  charts: List<Chart>,
  issued: List<Bills> = [],
  details: Details = Details {},
}

fn Office.now(self) -> Stamp { Stamp { day: @today, minute: 13 * 60 } }
fn Office.chart(self) -> Chart { @charts[@charts.size - 1] }
fn month_of(day: Day) -> YearMonth { date_of(day).year_month() }

fn change_for(call: Call, today: Day) -> Change {
  match call {
    :weekly(who, what, count) =>
      fixtures.pattern(CustomerId(who), ProductId(what), List.filled(7, count), today)
    :once(who, what, ahead, count) =>
      fixtures.once(CustomerId(who), ProductId(what), today + ahead, count)
    :pause(who, ahead) => fixtures.pause(CustomerId(who), today + ahead, today + 4)
    :holiday(ahead, opening) => fixtures.holiday(today + ahead, today + ahead, opening)
    :ending(what, ahead, who) => {
      swap = (CustomerId(who), ProductId((what + 1) % 3))
      fixtures.ending(ProductId(what), today + ahead, [swap])
    }
  }
}

fn Office.enter(edit self, change: Change) -> Bool {
  amend(edit @book, :billing(change, "Why"), @now())
}

fn Office.try_to_issue(edit self) {
  month = if @issued.last() is some(last) {
    month_of(days_of(last.month).last + 1)
  } else {
    month_of(days_of(month_of(@today)).first - 1)
  }

  shown = draft(@book, month, @today)
  if not shown.is_priced() { return }
  is_issued = @enter(:issue(numbered(@book, shown, @today)))
  expect is_issued == (month < month_of(@today))
  if not is_issued { return }
  first_number = 1 + @issued.sum(it => it.statements.size)
  @issued.push(Bills { ..shown, first_number, details: @details, issued_on: @today })
  @charts = [@chart()]
}

// They have every amount and number, of last month and of this one.
fn Office.as_spreadsheets(self) -> List<Text> {
  days = [days_of(month_of(@today)).first - 1, @today]
  days.map(day => as_csv(bills_for(@book, month_of(day), @today)))
}

fn Office.check_terms(self, bills: Bills) {
  sent = @issued.first_where(it => it.month == bills.month)
  details = sent?.details else @details
  expect bills.details == details
  due: Due? = match (details.days_to_pay, sent?.issued_on) {
    (none, _) => none
    (some(days), none) => :after_issue(days)
    (some(days), some(day)) => :by(day + days)
  }

  for statement in bills.statements {
    cents = statement.lines.sum(line => line.pieces * (line.price?.units else 0))
    if cents > 0 or statement.lines.any(line => line.price is none) {
      expect terms_of(bills, statement) == :to_pay(due: due, how: details.how_to_pay)
    } else {
      expect terms_of(bills, statement) == :nothing_to_pay
    }
  }
}

fn Office.take_step(edit self, step: Step) {
  var chart = @chart()
  match step {
    :call(call, overrules) => {
      change = change_for(call, @today)
      shown = late_batches(@book, change, @now())
      request = Request { change, note: "", shown, overrules }
      if not amend(edit @book, :request(request), @now()) { return }
      if call is :holiday(ahead, opening) { chart.closed[@today + ahead] = opening == :closed }
      overruled = shown.filter(_ => overrules).flat_map(batch => {
        batch.lines.map(it => Cell {
          customer: it.customer,
          product: batch.product,
          day: batch.day,
        })
      })

      reopened = chart.stopped.keys().filter(it => {
        change.concerns(it.customer, it.day) and not @book.is_started(it.product, it.day, @now())
      })

      for it in overruled + reopened {
        chart.stopped[it] = @book.order(it.customer, it.product, it.day).opening == :closed
      }

      @charts.push(chart)
    }
    :price(who, what, ago, level) => {
      (from, cents) = (@today + 2 - ago * ago * 2, level.map(it => it * 35))
      customer = who.map(it => CustomerId(it))
      change = fixtures.priced(customer, ProductId(what), from, cents.map(it => Usd.units(it)))
      expect @enter(change) == (who is not none or level is not none)
      if who is none and level is none { return }
      chart.starts[(who else 2, what, from)] = cents
      @charts.push(chart)
    }
    :credit(who, what, ago, pieces) => {
      day = @today - ago
      limit = Chart { ..copy chart, credits: Map() }.debt(@book, who, what, day).0
      is_billed = @issued.is_empty() or month_of(day) >= @issued[0].month
      is_given = @enter(fixtures.credited(CustomerId(who), ProductId(what), day, pieces))
      expect is_given == (ago > 0 and is_billed and pieces <= limit)
      if not is_given { return }
      chart.credits[(who, what, day)] = pieces
      @charts.push(chart)
    }
    :wait(days) => @today += days
    :set_back(days) => {
      @today = max(0, @today - days)
      expect amend(edit @book, :set_back, @now())
    }
    :issue => @try_to_issue()
    :finish_the_month => {
      @today = min(days_of(month_of(@today)).last + 1, max(@today, 90))
      @try_to_issue()
    }
    :undo => if @charts.size > 1 and amend(edit @book, :undo(@book.entries.last()), @now()) {
      _ = @charts.pop()
    }
    :rename(who) => {
      renamed = Customer { name: "Café {-@book.entries.size}" }
      expect amend(edit @book, :customer(CustomerId(who), renamed), @now())
    }
    :details(level) => {
      before = @as_spreadsheets()
      text = "Since entry {@book.entries.size}"
      days_to_pay = level.map(it => it * 20)
      @details = Details { name: text, address: text, how_to_pay: text, days_to_pay }
      expect amend(edit @book, :details(@details), @now()) and @as_spreadsheets() == before
    }
  }
}

// On all the statements together, each day's bread comes to its pieces at its price, and to
// nothing at any other.
fn Office.check(self) {
  book = json.decode<Book>(json.encode(@book))
  expect is_sound(book)
  for bills in @issued { expect bills_for(book, bills.month, @today) == bills }

  var billed = Map<(Int, Int, Day, Int?), Int>(), owed = Map<(Int, Int, Day, Int?), Int>()
  for month in fixtures.january.through(YearMonth { year: 1970, month: 7 }) {
    bills = bills_for(book, month, @today)
    @check_terms(bills)
    for statement in bills.statements {
      for line in statement.lines {
        box = (Int(statement.customer), Int(line.product), line.day, line.price?.units)
        billed.get_or_insert(box, 0) += line.pieces
      }
    }
  }

  chart = @chart()
  for day in (@issued.first().map(it => days_of(it.month).first) else 0)..@today {
    for who in 0..2 {
      for what in 0..3 {
        (pieces, cents) = chart.debt(book, who, what, day)
        if pieces != 0 { owed[(who, what, day, cents)] = pieces }
      }
    }
  }

  billed.retain((_, pieces) => pieces != 0)
  expect billed == owed
}

// It's the last day but one of January.
fn new_office() -> Office {
  var book = fixtures.small_book(), chart = Chart {}
  for what in 0..3 {
    book.write(fixtures.priced(none, ProductId(what), 0, 1.00), fixtures.morning)
    chart.starts[(2, what, 0)] = 100
  }

  Office { book, today: 29, charts: [chart] }
}

test "the statements add up to what's owed, and an issued one never changes" (steps: Steps) {
  set_time_limit(240s)
  var office = new_office()
  for step in steps { office.take_step(step) }
  office.check()
}

test "the statements add up when an issued month's last days are lived through again" (
  before: Steps,
  during: Steps,
  after: Steps,
) {
  set_time_limit(240s)
  var office = new_office()
  for step in before[..before.size / 3] { office.take_step(step) }
  office.take_step(:finish_the_month)
  office.take_step(:set_back(4))
  for step in during[..during.size / 2] { office.take_step(step) }
  office.check()
  office.take_step(:wait(4))
  office.take_step(:finish_the_month)
  for step in after[..after.size / 3] { office.take_step(step) }
  office.check()
}
