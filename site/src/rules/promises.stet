// What the book promises about any change to any book, at any time. Each promise is proved for
// every cell, which is one customer's order of one product on one day.
import ./book { Book }
import ./days { Stamp }
import ./entry { Cell, Change, Count, Ending, Once, OnceLine, Pause }
import ./lateness { Reading }
import ./order { Order }

// A book, and the circumstances in which a change is written in it.
pub data Occasion { book: Book, now: Stamp, note: Text, overrules: Bool }

pub fn Occasion.before(self, cell: Cell, reading: Reading = :delivered) -> Order {
  @book.order(cell.customer, cell.product, cell.day, reading: reading)
}

pub fn Occasion.after(self, change: Change, cell: Cell, reading: Reading = :delivered) -> Order {
  changed = @book.with_change(change, @now, @note, @overrules)
  changed.order(cell.customer, cell.product, cell.day, reading: reading)
}

pub fn Occasion.is_started(self, cell: Cell) -> Bool {
  @book.is_started(cell.product, cell.day, @now)
}

// The change is in time for the cell, or it overrules the cutoff.
pub spec fn Occasion.takes_effect(self, cell: Cell) -> Bool {
  not @is_started(cell) or (@overrules and cell.day >= @now.day)
}

// It goes by the bread's cutoff itself, and not by the book's way of working out what's started.
pub proof fn a_batch_is_started_at_its_cutoff(at: Occasion, cell: Cell) {
  require Int(cell.product) < at.book.products.size

  spec cutoff = at.book.products[Int(cell.product)].recipe.cutoff
  claim if at.now.day * 1440 + at.now.minute
      >= (cell.day - cutoff.days_before) * 1440 + cutoff.minute {
    at.is_started(cell)
  }
}

pub proof fn a_started_batch_stays_started(at: Occasion, later: Stamp, cell: Cell) {
  require at.is_started(cell) and not later.is_before(at.now)
  claim at.book.is_started(cell.product, cell.day, later)
}

pub proof fn a_late_change_alters_nothing(at: Occasion, change: Change, cell: Cell) {
  require at.is_started(cell) and not at.overrules
  claim at.after(change, cell).quantity(cell.day) == at.before(cell).quantity(cell.day)

  // Where it would have altered the quantity, it leaves nothing for a later overrule to uncover.
  spec insisted = at.book.with_change(change, at.now, at.note, true)
  claim if insisted.quantity_in(cell) != at.book.quantity_in(cell) {
    at.after(change, cell) == at.before(cell)
  }
}

// So the page can always show what an overruled cutoff has altered.
pub proof fn the_order_at_cutoff_is_kept(at: Occasion, change: Change, cell: Cell) {
  require at.is_started(cell)
  claim at.after(change, cell, reading: :at_cutoff) == at.before(cell, reading: :at_cutoff)
}

pub proof fn the_past_is_never_rewritten(at: Occasion, change: Change, cell: Cell) {
  require Int(cell.product) < at.book.products.size and cell.day < at.now.day
  claim at.after(change, cell) == at.before(cell)
}

// The review before a change only looks at the cells that it concerns.
pub proof fn other_cells_are_left_alone(at: Occasion, change: Change, cell: Cell) {
  require not change.concerns(cell.customer, cell.day)
  claim at.after(change, cell) == at.before(cell)
}

pub proof fn a_one_time_change_stays_in_its_place(at: Occasion, once: Once, cell: Cell) {
  claim at.after(:once(once), cell).week == at.before(cell).week
  claim if cell.day != once.day
      or cell.customer != once.customer
      or every line in once.lines { line.product != cell.product } {
    at.after(:once(once), cell) == at.before(cell)
  }
}

pub proof fn a_one_time_change_in_time_is_delivered(
  at: Occasion,
  once: Once,
  cell: Cell,
  count: Count,
) {
  require at.takes_effect(cell)
  require once.customer == cell.customer and once.day == cell.day
  require not at.before(cell).is_discontinued
  require once.lines.first_where(line => line.product == cell.product)
    == OnceLine { product: cell.product, quantity: count }
  claim at.after(:once(once), cell).quantity(cell.day) == count
  claim at.after(:once(once), cell) == Order { ..at.before(cell), once: count }
}

pub proof fn a_pause_stops_just_its_own_deliveries(at: Occasion, pause: Pause, cell: Cell) {
  spec is_covered =
    cell.customer == pause.customer and pause.days.first <= cell.day <= pause.days.last
  claim at.after(:pause(pause), cell).week == at.before(cell).week
  claim if not is_covered { at.after(:pause(pause), cell) == at.before(cell) }
  claim if is_covered and pause.is_away and not at.is_started(cell) {
    at.after(:pause(pause), cell).quantity(cell.day) == 0
  }

  claim if is_covered and pause.is_away and at.takes_effect(cell) {
    at.after(:pause(pause), cell) == Order { ..at.before(cell), is_paused: true, once: none }
  }
}

// The replacement is delivered loaf for loaf, on top of what the customer already had of it.
// This one makes the calls itself, since adding two orders could overflow.
pub fn a_replacement_loses_no_bread(at: Occasion, ending: Ending, cell: Cell) -> Bool {
  require ending.replacement_for(cell.customer) == cell.product and cell.product != ending.product
  require cell.day >= ending.from and not at.is_started(cell)
  require not at.book.is_started(ending.product, cell.day, at.now)
  claim result

  ended = Cell { ..cell, product: ending.product }
  (own, moved) = (at.before(cell), at.before(ended))
  (merged, left) = (at.after(:ending(ending), cell), at.after(:ending(ending), ended))

  // The proof has to see the sum worked out, to know that it didn't overflow.
  sum = at.book.makeup(cell).plus(at.book.makeup(ended), ending.from, cell.day).order()
  prove merged == sum

  left.quantity(cell.day) == 0
    and merged.week == List.filled_by(7, weekday => own.week[weekday] + moved.week[weekday])
    and (own.is_discontinued
      or merged.quantity(cell.day) == own.quantity(cell.day) + moved.quantity(cell.day))
}
