// A month's statements.
import time { YearMonth }
import extra/text_order
import ./account { Account }
import ./book { Book }
import ./corrections { corrections }
import ./days { Day, Span, days_of }
import ./entry { CustomerId }
import ./issues { Issue, is_never_billed, issued_months, next_month }
import ./money { Usd }
import ./our_details { Details }
import ./product { ProductId }
import ./runs { lines_of }
import ./statements { Statement, StatementLine }

// The statements are in the order of their cafés' names, and `breads` has each bread's name. A
// draft has no numbers, and no day of issue.
pub data Bills {
  month: YearMonth,
  breads: List<Text>,
  statements: List<Statement>,
  details: Details,
  first_number: Int? = none,
  issued_on: Day? = none,
}

pub fn Bills.is_issued(self) -> Bool { @first_number is not none }

pub fn Bills.number(self, customer: CustomerId) -> Int? {
  (try @first_number) + try @statements.find_where(statement => statement.customer == customer)
}

pub fn Bills.total(self) -> Usd { @statements.sum(statement => statement.total()) }

pub fn Bills.is_priced(self) -> Bool { @statements.all(statement => statement.is_priced()) }
pub fn Bills.bread(self, product: ProductId) -> Str { @breads[Int(product)] }

// A bread's pieces that have no price, and the first day with any.
pub data Unpriced { product: ProductId, pieces: Int, first: Day }

pub fn Bills.unpriced(self) -> List<Unpriced> {
  var found = Map<ProductId, Unpriced>()
  for statement in @statements {
    for StatementLine { product, day, pieces, price, .. } in statement.lines {
      if price is not none { continue }
      edit so_far = found.get_or_insert(product, Unpriced { product, pieces: 0, first: day })
      so_far.pieces += max(0, pieces)
      so_far.first = min(so_far.first, day)
    }
  }

  found.values()
}

pub fn bills_for(book: Book, month: YearMonth, today: Day) -> Bills {
  // What an issued month shows depends on nothing else in the book, nor on the day.
  claim if issued_months(book).first_where(it => it.month == month) is some(issue) {
    result == as_issued(issue)
  }

  issues = issued_months(book)
  if issues.first_where(issue => issue.month == month) is some(issue) { return as_issued(issue) }
  if is_never_billed(issues, month) {
    return Bills { month, breads: [], statements: [], details: book.details }
  }

  draft(book, month, today)
}

pub fn as_issued(issue: Issue) -> Bills {
  claim result.is_issued()
    and result.details == issue.details
    and result.issued_on == issue.issued_on

  statements = issue.statements.value.map(it => {
    Statement {
      customer: it.customer,
      name: it.name,
      address: it.address,
      lines: lines_of(it.runs),
    }
  })

  Bills {
    month: issue.month,
    breads: issue.breads,
    statements,
    details: issue.details,
    first_number: issue.first_number,
    issued_on: issue.issued_on,
  }
}

// It covers only the days before today. The first month that isn't issued has the corrections.
pub fn draft(book: Book, month: YearMonth, today: Day) -> Bills {
  claim result.month == month and result.first_number is none
  claim result.details == book.details and result.issued_on is none
  claim every statement in result.statements { not statement.lines.is_empty() }

  issues = issued_months(book)
  var statements =
    book.customer_ids().filter_map(customer => draft_for(book, issues, customer, month, today))
  text_order.sort_by(edit statements, statement => statement.name)
  breads = book.products.map(product => product.recipe.name)
  Bills { month, breads, statements, details: book.details }
}

fn draft_for(
  book: Book,
  issues: [Issue],
  customer: CustomerId,
  month: YearMonth,
  today: Day,
) -> Statement? {
  account = Account(book, customer)
  var lines = days_of(month).before(today).map(days => account.lines(days)) else []
  if next_month(issues) == month { lines.append(corrections(book, issues, account, today)) }
  if lines.is_empty() { return none }
  cafe = book.customer(customer)
  Statement { customer, name: cafe.name, address: cafe.address, lines }
}

// Our details never alter an amount or a statement's number.
pub proof fn details_leave_the_bills(book: Book, other: Book, month: YearMonth, today: Day) {
  require other.customers == book.customers
    and other.products == book.products
    and other.entries == book.entries

  claim bills_for(other, month, today).statements == bills_for(book, month, today).statements
  claim bills_for(other, month, today).first_number == bills_for(book, month, today).first_number

  // Neither a café's own lines nor its corrections read them, so each café's draft is the same.
  prove every customer: CustomerId {
    draft_for(other, issued_months(book), customer, month, today)
      == draft_for(book, issued_months(book), customer, month, today)
  }

  prove book.customer_ids()
      .filter_map(customer => draft_for(other, issued_months(book), customer, month, today))
    == book.customer_ids()
      .filter_map(customer => draft_for(book, issued_months(book), customer, month, today))
}
