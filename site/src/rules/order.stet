// Works out one customer's order of one product on one day, by applying the entries oldest first.
import ./days { Day, sunday, weekday_of }
import ./entry { Change, Count, Entry, Opening, Reading, Week, empty_week }
import ./product { ProductId }

pub data Order {
  week: Week = empty_week,
  once: Count? = none,
  is_paused: Bool = false,
  opening: Opening = :as_usual,
}

// What decides an order's quantity.
pub type Reason = weekly | once | paused | closed | like_sunday

pub fn Order.reason(self) -> Reason {
  if @once is not none { return :once }
  if @is_paused { return :paused }
  match @opening {
    :as_usual => :weekly
    :closed => :closed
    :like_sunday => :like_sunday
  }
}

// What the customer would get without a one-time change.
pub fn Order.usual(self, day: Day) -> Count {
  if @is_paused or @opening == :closed { return 0 }
  @week[if @opening == :like_sunday { sunday } else { weekday_of(day) }]
}

pub fn Order.quantity(self, day: Day) -> Count { @once else @usual(day) }

// A pause or a closing cancels the one-time changes within it, but one that's made later stands.
fn Order.after(take self, change: Change, product: ProductId, day: Day) -> Order {
  match change {
    :weekly(weekly) => {
      line =
        weekly.lines.first_where(it => it.product == product and it.days.has(day)) else return self
      Order { ..self, week: line.week }
    }
    :once(once) => {
      line = once.lines.first_where(it => it.product == product) else return self
      Order { ..self, once: line.quantity }
    }
    :pause(pause) => {
      Order { ..self, is_paused: pause.is_away, once: if pause.is_away { none } else { @once } }
    }
    :holiday(holiday) => {
      is_closed = holiday.opening == :closed
      Order { ..self, opening: holiday.opening, once: if is_closed { none } else { @once } }
    }
  }
}

// What `resolve` works out, in the form that proofs can follow an entry at a time.
pub spec fn resolved(entries: [Entry], reading: Reading, product: ProductId, day: Day) -> Order {
  last = entries.last() else return Order {}
  order = resolved(entries[..entries.size - 1], reading, product, day)
  if last.counts(reading, product, day) { order.after(last.change, product, day) } else { order }
}

// The entries have to be just those that concern the customer on that day.
pub fn resolve(entries: [Entry], reading: Reading, product: ProductId, day: Day) -> Order {
  claim result == resolved(entries, reading, product, day)

  var order = Order {}
  for at, entry in entries {
    invariant order == resolved(entries[..at], reading, product, day)

    if entry.counts(reading, product, day) { order = order.after(entry.change, product, day) }
  }

  order
}
