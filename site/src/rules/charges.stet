// Which pieces a café pays for.
import ./book { Book }
import ./days { Day }
import ./entry { Cell, Count, Credit, Entry }
import ./lateness { arrival, readings_may_differ }
import ./makeup { readings_agree, resolve }
import ./order { Order }

pub data Charged { delivered: Count, canceled_late: Count }

pub fn Charged.pieces(self) -> Count { @delivered + @canceled_late }

pub fn charged(book: Book, cell: Cell) -> Charged {
  spec order = book.order_in(cell, :delivered)
  spec stood = book.makeup_in(cell, :at_cutoff).quantity(cell.day)
  claim result.delivered == book.makeup_in(cell, :delivered).quantity(cell.day)

  // This spells out what counts as closed by itself, so that it's a check on `was_closed`.
  spec entries = book.entries_for(cell.customer, cell.day)
  claim if order.opening == :closed
      or is_listed_as_closed(entries, cell.day)
      or was_last_altered_while_closed(within_reach(entries, cell), cell) {
    result.canceled_late == 0
  } else {
    result.delivered + result.canceled_late == max(result.delivered, stood)
  }

  // A café never pays for bread that was neither started for it nor delivered.
  claim result.canceled_late == 0 or result.delivered + result.canceled_late <= stood

  charged_by(book.entries_for(cell.customer, cell.day), cell)
}

// `entries` are those that concern the cell's customer on its day.
pub fn charged_by(entries: [Entry], cell: Cell) -> Charged {
  order = resolve(entries, :delivered, cell).order()
  delivered = order.quantity(cell.day)
  if not readings_may_differ(entries, cell.day) {
    proof readings_agree(entries, :at_cutoff, cell, [])
    return Charged { delivered, canceled_late: 0 }
  }

  at_cutoff = resolve(entries, :at_cutoff, cell).order().quantity(cell.day)
  is_charged = at_cutoff > delivered and not was_closed(entries, cell, order)
  Charged { delivered, canceled_late: if is_charged { at_cutoff - delivered } else { 0 } }
}

// Whether the bakery counts as closed for this order, so that nothing of it is canceled late.
fn was_closed(entries: [Entry], cell: Cell, order: Order) -> Bool {
  // A closing stopped it, and any reopening came too late.
  order.opening == :closed
    // The closing may itself have come too late, but Holidays has the day as closed.
    or is_listed_as_closed(entries, cell.day)
    // A closing stopped it, and reopening brought nothing back, since the café had paused by then.
    or was_last_altered_while_closed(within_reach(entries, cell), cell)
}

// It goes by the latest holiday that was entered by that day.
pub fn is_listed_as_closed(entries: [Entry], day: Day) -> Bool {
  entries.last_where(entry => entry.change is :holiday(_) and entry.written.day <= day)
      is some(latest)
    and latest.change is :holiday(holiday)
    and holiday.opening == :closed
}

// The entries that applied, and those that an overrule would have applied.
pub fn within_reach(entries: [Entry], cell: Cell) -> List<Entry> {
  entries.filter(entry => arrival(entry, cell.product, cell.day) != :out_of_reach)
}

// It looks back past the entries that came after the cutoff and left the quantity as it was.
fn was_last_altered_while_closed(entries: [Entry], cell: Cell) -> Bool {
  var order = resolve(entries, :delivered, cell).order()
  for at, entry in reverse entries {
    is_after_cutoff = arrival(entry, cell.product, cell.day) == :after_cutoff
    if not is_after_cutoff or not entry.is_late_only_if_listed { break }
    earlier = resolve(entries[..at], :delivered, cell).order()
    if earlier.quantity(cell.day) != order.quantity(cell.day) { break }
    order = earlier
  }

  order.opening == :closed
}

pub data Credited { credit: Credit, reason: Text }

// Every credit that has been entered, oldest first.
pub fn credits(book: Book) -> List<Credited> {
  book.entries.filter_map(entry => {
    if entry.change is :credit(credit) { Credited { credit, reason: entry.note } } else { none }
  })
}

pub fn credit_for(given: [Credited], cell: Cell) -> read Credited? {
  given.last_where(it => it.credit.cell() == cell)
}
