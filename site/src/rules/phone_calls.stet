// Turns the numbers that a café asks for on the phone into a one-time change.
import ./book { Book }
import ./days { Day }
import ./endings
import ./entry { Cell, Change, Count, CustomerId, Once, OnceLine }
import ./product { ProductId }

// It's none if nothing would change.
pub fn once_change(
  book: Book,
  customer: CustomerId,
  day: Day,
  amounts: [(ProductId, Count)],
) -> Change? {
  var lines = List<OnceLine>()
  for (product, amount) in amounts {
    // What was asked for counts too, so that a request that came too late can be withdrawn.
    orders = [
      book.order(customer, product, day),
      book.order(customer, product, day, reading: :asked),
    ]
    if orders.all(order => order.quantity(day) == amount) { continue }
    is_usual = orders.all(order => order.usual(day) == amount)
    lines.push(OnceLine { product, quantity: if is_usual { none } else { amount } })
    if is_usual {
      lines.append(withdrawn(book, Cell { customer, product, day }))
    }
  }

  if lines.is_empty() { none } else { :once(Once { customer, day, lines }) }
}

// Going back to the usual order of a replacement ends the one-time changes of the breads that it
// replaces too, so that they don't return if one of those is kept after all.
fn withdrawn(book: Book, cell: Cell) -> List<OnceLine> {
  standing = endings.standing(book)
  book.makeup(cell).usual[1..]
    .map(share => share.product)
    .filter(product => not book.makeup(Cell { ..cell, product }, without: standing).once.is_empty())
    .map(product => OnceLine { product, quantity: none })
}
