import ./entry { Change }
import ./fixtures { lark, morning, priced, rolls, small_book, sourdough, wren }

fn prices_after(changes: [Change]) -> List<NewPrice> {
  var book = small_book()
  for change in changes { book.write(change, morning) }
  entered(book)
}

// What a café pays for sourdough on days 0 to 5.
fn paid(prices: [NewPrice], customer: CustomerId) -> List<Price?> {
  List.filled_by(6, day => price_of(prices, Cell { customer, product: sourdough, day }))
}

test "a list price holds until the next later one, in whatever order they were entered" {
  prices = prices_after([
    priced(none, sourdough, 4, 3.00),
    priced(none, sourdough, 1, 9.00),
    priced(none, rolls, 2, 7.00),
    priced(none, sourdough, 1, 2.00),
  ])
  expect paid(prices, lark) == [none, 2.00, 2.00, 2.00, 3.00, 3.00]
  expect schedule(prices, none, sourdough).map(it => (it.from, it.price)) == [(1, 2.00), (4, 3.00)]
}

test "a café's own price wins, even one of nothing, until it's put back on the list price" {
  prices = prices_after([
    priced(lark, sourdough, 0, 0.00),
    priced(lark, sourdough, 5, 1.00),
    priced(lark, sourdough, 3, none),
    priced(none, sourdough, 1, 2.00),
    priced(none, sourdough, 4, 3.00),
  ])
  expect paid(prices, lark) == [0.00, 0.00, 0.00, 2.00, 3.00, 1.00]
  expect paid(prices, wren) == [none, 2.00, 2.00, 2.00, 3.00, 3.00]
}
