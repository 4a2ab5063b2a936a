// What a café pays for a piece of a bread on a day.
import ./book { Book }
import ./days { Day }
import ./entry { Cell, CustomerId, NewPrice }
import ./money { Price }
import ./product { ProductId }

// Every price that has been entered, oldest first.
pub fn entered(book: Book) -> List<NewPrice> {
  book.entries.filter_map(entry => if entry.change is :price(it) { it } else { none })
}

// The café's own price wins, unless it has been put back on the list price.
pub fn price_of(prices: [NewPrice], cell: Cell) -> Price? {
  if holding(prices, cell.customer, cell.product, cell.day)?.price is some(own) { return own }
  holding(prices, none, cell.product, cell.day)?.price
}

// The one that holds on a day, among a café's own prices or, with no café, among the list prices.
pub fn holding(
  prices: [NewPrice],
  customer: CustomerId?,
  product: ProductId,
  day: Day,
) -> NewPrice? {
  var found: Size? = none
  for at, price in prices {
    if price.customer != customer or price.product != product or price.from > day { continue }
    if found is some(best) and prices[best].from > price.from { continue }
    found = at
  }

  prices[try found]
}

// Those that haven't been replaced by another for the same day, in the order of their days.
pub fn schedule(prices: [NewPrice], customer: CustomerId?, product: ProductId) -> List<NewPrice> {
  own = prices.filter(it => it.customer == customer and it.product == product)
  Map.of(own, it => (it.from, it)).values().sorted_by(it => it.from)
}
