// What a café pays for a piece of a bread on a day.
import ./book { Book }
import ./days { Day }
import ./entry { Cell, CustomerId, NewPrice }
import ./money { Price }
import ./product { ProductId }

// Every price that has been entered, oldest first.
pub fn entered(book: Book) -> List<NewPrice> {
  book.entries.filter_map(entry => if entry.change is :price(it) { it } else { none })
}

// The café's own price wins, unless it has been put back on the list price.
pub fn price_of(prices: [NewPrice], cell: Cell) -> Price? {
  spec own_price = holding(prices, cell.customer, cell.product, cell.day)?.price
  claim if own_price is not none { result == own_price }
  claim if own_price is none {
    result == holding(prices, none, cell.product, cell.day)?.price
  }

  // A café is never charged another café's price, another bread's, or one that hasn't begun.
  claim result is none or any it in prices {
    it.price == result
      and it.product == cell.product
      and it.from <= cell.day
      and (it.customer is none or it.customer == cell.customer)
  }

  if holding(prices, cell.customer, cell.product, cell.day)?.price is some(own) { return own }
  holding(prices, none, cell.product, cell.day)?.price
}

// The one that holds on a day, among a café's own prices or, with no café, among the list prices.
pub fn holding(
  prices: [NewPrice],
  customer: CustomerId?,
  product: ProductId,
  day: Day,
) -> NewPrice? {
  claim match result {
    some(price) => any at, it in prices {
      it == price and is_latest(prices, at, customer, product, day)
    }
    none => every it in prices { not has_begun(it, customer, product, day) }
  }

  var found: Size? = none
  for at, price in prices {
    if price.customer != customer or price.product != product or price.from > day { continue }
    if found is some(best) and prices[best].from > price.from { continue }
    found = at
  }

  prices[try found]
}

spec fn has_begun(price: NewPrice, customer: CustomerId?, product: ProductId, day: Day) -> Bool {
  price.customer == customer and price.product == product and price.from <= day
}

// No other has begun since, and none for the same day was entered after it.
spec fn is_latest(
  prices: [NewPrice],
  at: Int,
  customer: CustomerId?,
  product: ProductId,
  day: Day,
) -> Bool {
  0 <= at < prices.size
    and has_begun(prices[at], customer, product, day)
    and every other, it in prices {
      if has_begun(it, customer, product, day) {
        it.from < prices[at].from or (it.from == prices[at].from and other <= at)
      }
    }
}

// Those that haven't been replaced by another for the same day, in the order of their days.
pub fn schedule(prices: [NewPrice], customer: CustomerId?, product: ProductId) -> List<NewPrice> {
  own = prices.filter(it => it.customer == customer and it.product == product)
  Map.of(own, it => (it.from, it)).values().sorted_by(it => it.from)
}
