// A month's statements.
import time { YearMonth }
import extra/text_order
import ./account { Account }
import ./book { Book }
import ./days { Day, Span, days_of }
import ./money { Usd }
import ./statements { Statement }

// The statements are in the order of their cafés' names, and `breads` has each bread's name.
pub data Bills { month: YearMonth, breads: List<Text>, statements: List<Statement> }

pub fn Bills.total(self) -> Usd { @statements.sum(statement => statement.total()) }

pub fn Bills.is_priced(self) -> Bool {
  @statements.all(statement => statement.lines.all(line => line.price is not none))
}

// It covers only the days before today.
pub fn draft(book: Book, month: YearMonth, today: Day) -> Bills {
  days = days_of(month).before(today)
  var statements = book.customer_ids().filter_map(customer => {
    lines = Account(book, customer).lines(try days)
    if lines.is_empty() { return none }
    details = book.customer(customer)
    Statement { customer, name: details.name, address: details.address, lines }
  })

  text_order.sort_by(edit statements, statement => statement.name)
  Bills { month, breads: book.products.map(product => product.recipe.name), statements }
}
