// Which pieces a café pays for.
import ./book { Book }
import ./days { Day }
import ./entry { Cell, Count, Credit, Entry }
import ./lateness { arrival, readings_may_differ }
import ./makeup { readings_agree, resolve }

pub data Charged { delivered: Count, canceled_late: Count }

pub fn Charged.pieces(self) -> Count { @delivered + @canceled_late }

pub fn charged(book: Book, cell: Cell) -> Charged {
  spec order = book.order_in(cell, :delivered)
  spec stood = book.makeup_in(cell, :at_cutoff).quantity(cell.day)
  claim result.delivered == book.makeup_in(cell, :delivered).quantity(cell.day)
  spec entries = book.entries_for(cell.customer, cell.day)
  claim if order.opening == :closed
      or is_closed(entries, cell.day)
      or was_left_closed(applied(entries, cell), cell) {
    result.canceled_late == 0
  } else {
    result.delivered + result.canceled_late == max(result.delivered, stood)
  }

  // A café never pays for bread that was neither started for it nor delivered.
  claim result.canceled_late == 0 or result.delivered + result.canceled_late <= stood

  charged_by(book.entries_for(cell.customer, cell.day), cell)
}

// `entries` are those that concern the cell's customer on its day.
pub fn charged_by(entries: [Entry], cell: Cell) -> Charged {
  if not readings_may_differ(entries, cell.day) {
    proof readings_agree(entries, :at_cutoff, cell, [])
  }

  order = resolve(entries, :delivered, cell).order()
  delivered = order.quantity(cell.day)

  // A closing counts for an order that it stopped, even if the bakery has been reopened since.
  if not readings_may_differ(entries, cell.day)
      or order.opening == :closed
      or is_closed(entries, cell.day) {
    return Charged { delivered, canceled_late: 0 }
  }

  at_cutoff = resolve(entries, :at_cutoff, cell).order().quantity(cell.day)
  is_charged = at_cutoff > delivered and not was_left_closed(applied(entries, cell), cell)
  Charged { delivered, canceled_late: if is_charged { at_cutoff - delivered } else { 0 } }
}

// It leaves out what was entered after the day had passed.
pub fn applied(entries: [Entry], cell: Cell) -> List<Entry> {
  entries.filter(entry => arrival(entry, cell.product, cell.day) != :out_of_reach)
}

// Whether the order was closed when it was last altered. If it has been paused and reopened since,
// both in time, it was still the closing that took its bread away.
fn was_left_closed(entries: [Entry], cell: Cell) -> Bool {
  var order = resolve(entries, :delivered, cell).order()
  for at, entry in reverse entries {
    if arrival(entry, cell.product, cell.day) != :after_cutoff or not entry.is_late_only_if_listed {
      break
    }

    earlier = resolve(entries[..at], :delivered, cell).order()
    if earlier.quantity(cell.day) != order.quantity(cell.day) { break }
    order = earlier
  }

  order.opening == :closed
}

// It goes by the day's latest holiday, even one that missed a cutoff.
pub fn is_closed(entries: [Entry], day: Day) -> Bool {
  entries.last_where(entry => entry.change is :holiday(_) and entry.written.day <= day)
      is some(latest)
    and latest.change is :holiday(holiday)
    and holiday.opening == :closed
}

pub data Credited { credit: Credit, reason: Text }

// Every credit that has been entered, oldest first.
pub fn credits(book: Book) -> List<Credited> {
  book.entries.filter_map(entry => {
    if entry.change is :credit(credit) { Credited { credit, reason: entry.note } } else { none }
  })
}

pub fn credit_for(given: [Credited], cell: Cell) -> read Credited? {
  given.last_where(it => it.credit.cell() == cell)
}
