// Finds the orders that discontinuing a product would affect.
import ./book { Book }
import ./days { Day, Stamp }
import ./entry { Cell, CustomerId, Ending, Replacement, Week, empty_week }
import ./product { ProductId }

// Those that haven't been called off. They're oldest first, so a replacement's own ending comes
// after the one that brought it.
pub fn standing(book: Book) -> List<Ending> {
  var endings = List<Ending>()
  for entry in book.entries {
    match entry.change {
      :ending(ending) => endings.push(ending)
      :called_off(ending) => endings.retain(it => it != ending)
      else => {}
    }
  }

  endings
}

pub fn ending_of(book: Book, product: ProductId) -> Ending? {
  standing(book).first_where(ending => ending.product == product)
}

pub fn discontinued_from(book: Book, product: ProductId) -> Day? { ending_of(book, product)?.from }

// The endings that a café's order of a bread goes through, in turn.
pub fn onward(endings: [Ending], customer: CustomerId, bread: ProductId) -> List<Ending> {
  claim if every ending in endings { ending.product != bread } { result.is_empty() }

  var product = bread, passed = List<Ending>()
  for ending in endings {
    if ending.product != product { continue }
    passed.push(ending)
    product = ending.replacement_for(customer) else break
  }

  passed
}

// The bread that goes out for a cell's order, which is its own unless that has been replaced.
pub fn baked_as(endings: [Ending], cell: Cell) -> ProductId {
  var product = cell.product
  for ending in onward(endings, cell.customer, cell.product) {
    if ending.from > cell.day { break }
    product = ending.replacement_for(cell.customer) else break
  }

  product
}

// The products that have no end in sight.
pub fn current_products(book: Book) -> List<ProductId> {
  book.product_ids().filter(product => discontinued_from(book, product) is none)
}

// The products that can still be ordered for a day.
pub fn products_on(book: Book, day: Day) -> List<ProductId> {
  book.product_ids().filter(product => {
    if discontinued_from(book, product) is some(end) { day < end } else { true }
  })
}

// A product of the same shape is the likeliest to do, and after that one of about the same size.
pub fn suggested_replacement(book: Book, product: ProductId) -> ProductId? {
  ended = book.product(product).recipe
  others = current_products(book).filter(other => other != product)
  others.min_by(other => {
    recipe = book.product(other).recipe
    (recipe.shape != ended.shape, (recipe.tray - ended.tray).abs())
  })
}

// A switch has to wait until the product and all of its replacements are open, or a customer could
// lose one loaf before the other can be made.
pub fn earliest_switch(book: Book, ending: Ending, now: Stamp) -> Day {
  claim not book.is_started(ending.product, result, now)
  claim every it in ending.replacements { not book.is_started(it.product, result, now) }

  // It waits no longer than that.
  claim result == book.product(ending.product).first_open(now)
    or any it in ending.replacements { result == book.product(it.product).first_open(now) }

  own = book.product(ending.product).first_open(now)
  others = ending.replacements.map(it => book.product(it.product).first_open(now))
  max(own, others.max() else own)
}

// An ending can be called off until its first day is started, for the bread or for any that
// replaces it. That includes a replacement's own replacement, from the day when it takes over.
pub fn can_call_off(book: Book, ending: Ending, now: Stamp) -> Bool {
  claim if result { not book.is_started(ending.product, ending.from, now) }
  claim if result {
    every it in ending.replacements { not book.is_started(it.product, ending.from, now) }
  }

  // Nothing else stops it, unless a replacement has been discontinued too.
  claim if standing(book).has(ending)
      and ending.from >= earliest_switch(book, ending, now)
      and every it in ending.replacements {
        every other in standing(book) { other.product != it.product }
      } {
    result
  }

  endings = standing(book)
  if not endings.has(ending) or ending.from < earliest_switch(book, ending, now) { return false }
  for Replacement { customer, product } in ending.replacements {
    var day = ending.from
    for next in onward(endings, customer, product) {
      day = max(day, next.from)
      if book.is_started(next.replacement_for(customer) else break, day, now) { return false }
    }
  }

  true
}

// `week` is the first weekly pattern that has the product, which may not have begun yet.
pub data Affected { key customer: CustomerId, week: Week, one_time_days: List<Day> }

pub fn affected_orders(book: Book, product: ProductId, from: Day) -> List<Affected> {
  book.customer_ids().filter_map(customer => affected_order(book, customer, product, from))
}

fn affected_order(book: Book, customer: CustomerId, product: ProductId, from: Day) -> Affected? {
  var week = empty_week, one_time_days = List<Day>()
  for day in book.turning_days(customer, from) {
    order = book.order(customer, product, day)
    if order.is_discontinued { continue }
    if week == empty_week { week = order.week }
    if order.once is some(count) and count > 0 { one_time_days.push(day) }
  }

  if week == empty_week and one_time_days.is_empty() { return none }
  Affected { customer, week, one_time_days }
}
