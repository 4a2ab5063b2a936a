// The difference between what a café owes for the issued months and what it has been billed.
//
// Each issue settles that difference, so there's only one where an entry has come since, or where
// the book has been set back. Working out two years of orders again would take too long.
import ./account { Account }
import ./book { Book }
import ./charges { Credited, charged, credit_for, credits, is_listed_as_closed, within_reach }
import ./days { Day, Span, days_of }
import ./entry { Cell, Change, CustomerId, Entry }
import ./issues { Issue }
import ./lateness { arrival }
import ./money { Price }
import ./product { ProductId }
import ./promises { Occasion }
import ./statements { StatementLine }

// The pieces of one bread on one day, less any credit, and their price.
pub data Tally { pieces: Int = 0, price: Price? = none }

spec fn Tally.at(self, price: Price?) -> Int {
  if @price == price { @pieces } else { 0 }
}

// `issues` are the book's own. The lines are in a statement's order.
pub fn corrections(
  book: Book,
  issues: [Issue],
  account: Account,
  today: Day,
) -> List<StatementLine> {
  billed_days = days_issued(issues) else return []
  customer = account.customer
  since = since_last_issue(book).filter(entry => {
    (entry.change.customer() else customer) == customer
      and reaches_back_to(entry) <= billed_days.last
  })

  var lines = List<StatementLine>()
  for product in book.product_ids() {
    entries = since.filter(entry => (entry.change.billed_product() else product) == product)
    first = max(billed_days.first, min(today, entries.map(reaches_back_to).min() else today))
    if first > billed_days.last { continue }
    for offset, was in billed(issues, customer, product, Span { first, last: billed_days.last }) {
      cell = Cell { customer, product, day: first + offset }
      lines.append(corrections_for(account, entries, cell, was, today))
    }
  }

  lines.sort_by(line => line.place())
  lines
}

fn days_issued(issues: [Issue]) -> Span? {
  months = issues.map(issue => issue.month)
  Span { first: days_of(try months.min()).first, last: days_of(try months.max()).last }
}

fn since_last_issue(book: Book) -> [Entry] {
  last = book.entries.find_last_where(entry => entry.change is :issue(_)) else return book.entries
  book.entries[last + 1..]
}

// The first day whose amount an entry may alter. A change to orders never alters a day that's past.
fn reaches_back_to(entry: Entry) -> Day {
  match entry.change {
    :price(price) => price.from
    :credit(credit) => credit.day
    else => entry.written.day
  }
}

fn may_alter_pieces(entry: Entry, cell: Cell) -> Bool {
  if entry.change is :credit(credit) { return credit.cell() == cell }
  entry.written.day <= cell.day and entry.change.concerns(cell.customer, cell.day)
}

// So the pieces that were billed still stand, wherever no such entry has come since.
pub proof fn other_entries_leave_the_pieces(at: Occasion, change: Change, cell: Cell) {
  require Int(cell.product) < at.book.products.size

  spec after = at.book.with_change(change, at.now, at.note, at.overrules)
  spec added = after.entries[at.book.entries.size]
  claim may_alter_pieces(added, cell) or charged(after, cell) == charged(at.book, cell)
  claim may_alter_pieces(added, cell)
    or credit_for(credits(after), cell) == credit_for(credits(at.book), cell)

  prove after.entries == at.book.entries + [added]
  if change is :credit(credit) {
    prove credits(after) == credits(at.book) + [Credited { credit, reason: added.note }]
  } else {
    prove credits(after) == credits(at.book)
  }

  spec before = at.book.entries_for(cell.customer, cell.day)
  spec entries = after.entries_for(cell.customer, cell.day)
  if not change.concerns(cell.customer, cell.day) {
    prove entries == before
  } else if not may_alter_pieces(added, cell) {
    prove entries == before + [added]
    prove after.makeup_in(cell, :delivered) == at.book.makeup_in(cell, :delivered)
    prove after.makeup_in(cell, :at_cutoff) == at.book.makeup_in(cell, :at_cutoff)
    prove is_listed_as_closed(entries, cell.day) == is_listed_as_closed(before, cell.day)
    prove arrival(added, cell.product, cell.day) == :out_of_reach
    prove within_reach(entries, cell) == within_reach(before, cell)
  }
}

// `since` has the entries since the last issue that may be about this cell.
fn corrections_for(
  account: Account,
  since: [Entry],
  cell: Cell,
  was: Tally,
  today: Day,
) -> List<StatementLine> {
  // The book has been set back, and that day's bread hasn't gone out after all.
  if cell.day >= today { return difference(cell, was, Tally {}, "") }

  price = account.price(cell.product, cell.day)
  if not since.any(entry => may_alter_pieces(entry, cell)) {
    return difference(cell, was, Tally { pieces: was.pieces, price }, "")
  }

  pieces = account.lines_of(cell.product, cell.day).sum(line => line.pieces)
  reason =
    since.last_where(entry => entry.change is :credit(it) and it.cell() == cell)?.note else ""
  difference(cell, was, Tally { pieces, price }, reason)
}

// A new price takes the pieces off at the old one, and puts them on again.
fn difference(cell: Cell, was: Tally, now: Tally, note: Str) -> List<StatementLine> {
  // With its corrections, what was billed comes to what's owed now, at each price.
  claim every price: Price? {
    was.at(price) + result.sum(line => if line.price == price { line.pieces } else { 0 })
      == now.at(price)
  }

  claim every line in result { line.day == cell.day and line.product == cell.product }
  claim if every price: Price? { was.at(price) == now.at(price) } { result.is_empty() }

  if was == now { return [] }
  tallies: List<Tally> = if was.price == now.price {
    [Tally { pieces: now.pieces - was.pieces, price: now.price }]
  } else {
    [Tally { pieces: -was.pieces, price: was.price }, now]
  }

  tallies.filter(it => it.pieces != 0).map(it => {
    StatementLine {
      day: cell.day,
      product: cell.product,
      kind: :correction,
      pieces: it.pieces,
      price: it.price,
      note,
    }
  })
}

// What the issued statements come to on each of these days, with their corrections. Whatever is
// left of a day's pieces is at the price at which any were last put on.
fn billed(issues: [Issue], customer: CustomerId, product: ProductId, days: Span) -> List<Tally> {
  var tallies = List.filled(days.last - days.first + 1, Tally {})
  for issue in issues {
    own = issue.statements.value.first_where(it => it.customer == customer) else continue
    for run in own.runs {
      if run.heading.product != product or run.last() < days.first { continue }
      for offset, count in run.counts() {
        if count == 0 or not days.has(run.first + offset) { continue }
        edit tally = tallies[run.first + offset - days.first]
        tally.pieces += if run.heading.is_off { -count } else { count }
        if not run.heading.is_off { tally.price = run.heading.price }
      }
    }
  }

  tallies
}
