import ./book { Customer }
import ./entry { CustomerId }
import ./fixtures { february, january, lark, monday, morning, once, pause, priced, priced_book }
import ./fixtures { rolls, rye, sourdough, wren }

fn totals(bills: Bills) -> List<(Text, Usd)> { bills.statements.map(it => (it.name, it.total())) }

test "a draft covers only the days before today" {
  expect totals(draft(priced_book(), january, 0)) == []
  expect totals(draft(priced_book(), january, 1)) == [("Lark", 13.00), ("Wren", 16.00)]
  expect totals(draft(priced_book(), february, 20)) == []
  expect draft(priced_book(), january, 400) == draft(priced_book(), january, 31)
  expect draft(priced_book(), january, 31).total() == 254 + 160 + 352
}

test "statements go by name, whatever its case or accents, and a café with no lines gets none" {
  var book = priced_book()
  for name in ["éclair", "Finch", "Idle"] { _ = book.add_customer(Customer { name }) }
  for id in [2, 3] {
    book.write(once(CustomerId(id), rolls, monday + 5, 1), morning)
  }

  expect draft(book, january, 31).statements.map(it => it.name)
    == ["éclair", "Finch", "Lark", "Wren"]
}

test "each bread is added up at each of its prices" {
  var book = priced_book()
  book.write(priced(wren, sourdough, monday, 1.00), morning)
  book.write(priced(wren, sourdough, monday + 2, none), morning)
  book.write(once(wren, sourdough, monday + 1, 3), morning, overrules: true)
  statement = draft(book, january, monday + 3).statements[1]
  expect statement.subtotals().map(it => (it.pieces, it.amount())) == [(24, 48.00), (16, 16.00)]
}

test "pieces with no price have no amount" {
  var book = priced_book()
  book.write(once(lark, rye, monday + 5, 4), morning)
  bills = draft(book, january, 31)
  expect not bills.is_priced() and draft(book, january, monday + 5).is_priced()
  expect bills.unpriced() == [Unpriced { product: rye, pieces: 4, first: monday + 5 }]
  expect bills.statements[0].subtotals().last()?.amount() is none
}
