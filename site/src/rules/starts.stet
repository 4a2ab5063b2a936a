// When each dough has to be started, which is also the last moment to change it.
import ./book { Book }
import ./days { Day, Stamp }
import ./endings
import ./product { ProductId, max_lead_days }

pub data Start { product: ProductId, delivery: Day, at: Stamp }

// The batches whose cutoffs fall on this day, earliest first.
pub fn starts_on(book: Book, day: Day) -> List<Start> {
  var starts = List<Start>()
  for delivery in day..=day + max_lead_days {
    for product in endings.products_on(book, delivery) {
      at = book.product(product).cutoff_for(delivery)
      if at.day == day { starts.push(Start { product, delivery, at }) }
    }
  }

  starts.sorted_by(start => start.at.minute)
}

pub fn next_start(book: Book, now: Stamp) -> Start? {
  coming = book.product_ids().filter_map(product => {
    delivery = book.product(product).first_open(now)
    if not endings.products_on(book, delivery).has(product) { return none }
    Start { product, delivery, at: book.product(product).cutoff_for(delivery) }
  })

  coming.min_by(start => now.minutes_until(start.at))
}
