// Works out one customer's order of one product on one day, by applying the entries oldest first.
import ./days { Day, Weekday, sunday, weekday_of }
import ./entry { Cell, Change, Count, Entry, Opening, Reading, Week, empty_week }
import ./product { ProductId }

pub data Order {
  week: Week = empty_week,
  once: Count? = none,
  is_paused: Bool = false,
  opening: Opening = :as_usual,
  is_discontinued: Bool = false,
}

// What decides an order's quantity.
pub type Reason = weekly | once | paused | closed | like_sunday | discontinued

pub fn Order.reason(self) -> Reason {
  if @is_discontinued { return :discontinued }
  if @once is not none { return :once }
  if @is_paused { return :paused }
  match @opening {
    :as_usual => :weekly
    :closed => :closed
    :like_sunday => :like_sunday
  }
}

// Which of the pattern's numbers this day goes by.
pub fn Order.weekday(self, day: Day) -> Weekday {
  if @opening == :like_sunday { sunday } else { weekday_of(day) }
}

// What the customer would get without a one-time change.
pub fn Order.usual(self, day: Day) -> Count {
  if @is_discontinued or @is_paused or @opening == :closed { return 0 }
  @week[@weekday(day)]
}

pub fn Order.quantity(self, day: Day) -> Count {
  if @is_discontinued { 0 } else { @once else @usual(day) }
}

// A pause or a closing cancels the one-time changes within it, but one that's made later stands.
fn Order.after(take self, change: Change, product: ProductId, day: Day) -> Order {
  match change {
    :weekly(weekly) => {
      line =
        weekly.lines.first_where(it => it.product == product and it.days.has(day)) else return self
      Order { ..self, week: line.week }
    }
    :once(once) => {
      line = once.lines.first_where(it => it.product == product) else return self
      Order { ..self, once: line.quantity }
    }
    :pause(pause) => {
      Order { ..self, is_paused: pause.is_away, once: if pause.is_away { none } else { @once } }
    }
    :holiday(holiday) => {
      is_closed = holiday.opening == :closed
      Order { ..self, opening: holiday.opening, once: if is_closed { none } else { @once } }
    }
    :ending(ending) => if ending.product == product {
      Order { is_discontinued: true }
    } else {
      self
    }
  }
}

// Takes on the order of a discontinued product, on top of this one.
pub fn Order.plus(take self, other: Order, day: Day) -> Order {
  claim if not @is_discontinued { result.quantity(day) == @quantity(day) + other.quantity(day) }

  // A one-time change of either bread doesn't become part of the pattern.
  claim every weekday in 0..7 { result.week[weekday] == @week[weekday] + other.week[weekday] }

  is_plain = @once is none
    and other.once is none
    and @is_paused == other.is_paused
    and @opening == other.opening
    and not other.is_discontinued
  once: Count? = if is_plain { none } else { @quantity(day) + other.quantity(day) }
  week: List<Count> = List.filled_by(7, weekday => @week[weekday] + other.week[weekday])
  Order { ..self, week, once }
}

// The cell whose order this entry moves into the given one, if it does that.
pub fn replaced_cell(entry: Entry, reading: Reading, cell: Cell) -> Cell? {
  :ending(ending) = entry.change else return none
  if ending.replacement_for(cell.customer) != cell.product { return none }
  if not entry.counts(reading, ending.product, cell.day) { return none }
  Cell { ..cell, product: ending.product }
}

// What `resolve` works out, in the form that proofs can follow an entry at a time.
pub spec fn resolved(entries: [Entry], reading: Reading, cell: Cell) -> Order {
  last = entries.last() else return Order {}
  earlier = entries[..entries.size - 1]
  order = resolved(earlier, reading, cell)
  if not last.counts(reading, cell.product, cell.day) { return order }
  if replaced_cell(last, reading, cell) is some(replaced) {
    order.plus(resolved(earlier, reading, replaced), cell.day)
  } else {
    order.after(last.change, cell.product, cell.day)
  }
}

// The entries have to be just those that concern the cell's customer on its day.
pub fn resolve(entries: [Entry], reading: Reading, cell: Cell) -> Order {
  claim result == resolved(entries, reading, cell)

  var order = Order {}
  for at, entry in entries {
    // So far, the order is what the earlier entries alone would make it.
    invariant order == resolved(entries[..at], reading, cell)

    if not entry.counts(reading, cell.product, cell.day) { continue }
    if replaced_cell(entry, reading, cell) is some(replaced) {
      order = order.plus(resolve(entries[..at], reading, replaced), cell.day)
    } else {
      order = order.after(entry.change, cell.product, cell.day)
    }
  }

  order
}
