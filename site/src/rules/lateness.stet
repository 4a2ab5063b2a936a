// When an entry applies to an order, which is the book's main rule.
//
// It depends first on the entry's `Arrival`. One that came before the batch's cutoff applies, and
// one that's out of reach never does. One that came after the cutoff applies to what's delivered if
// the office overruled that, or if it left the quantity as it was, since its form then said that it
// was in time.
import ./days { Day }
import ./entry { Cell, Ending, Entry }
import ./makeup { Makeup }
import ./product { ProductId }

// Three ways to read the book, which differ only in what they make of an entry after a cutoff.
pub type Reading =
  | at_cutoff  // What the bakers were told to start.
  | delivered  // What goes out, with the changes that overruled a cutoff or altered no quantity.
  | asked      // What would go out if there were no cutoffs.

// When an entry was written, as one batch sees it.
pub type Arrival =
  | before_cutoff
  | after_cutoff
  | out_of_reach  // It's after the cutoff too, and not even an overrule can make it apply.

pub fn arrival(entry: Entry, product: ProductId, day: Day) -> Arrival {
  if entry.is_before_cutoff(product, day) { return :before_cutoff }

  // Past days never change. An ending moves orders between batches with different cutoffs, so it
  // never overrules one, and nor does calling it off.
  if day < entry.written.day or entry.change is :ending(_) | :called_off(_) { return :out_of_reach }
  :after_cutoff
}

// `before` is the order as the earlier entries left it. The endings in `without` are taken never to
// have been entered.
pub fn applies(
  entry: Entry,
  reading: Reading,
  cell: Cell,
  before: Makeup,
  without: [Ending],
) -> Bool {
  claim result == before.holds(entry, reading, cell, without)

  match arrival(entry, cell.product, cell.day) {
    :before_cutoff => entry.change is not :ending(ending) or not without.has(ending)
    :out_of_reach => false
    :after_cutoff => match reading {
      :at_cutoff => false
      :delivered => entry.overrules or was_shown_as_in_time(entry, before, cell.day, without)
      :asked => true
    }
  }
}

// A form lists a started order as too late just if the change would alter its quantity. If it
// wouldn't, as on a closed day, the change is in time, and a later overrule may uncover it.
fn was_shown_as_in_time(entry: Entry, before: Makeup, day: Day, without: [Ending]) -> Bool {
  entry.is_late_only_if_listed and before.keeps_quantity(entry.change, day, without)
}

// What an explanation says of an entry.
pub type Timing = in_time | overruled | too_late

pub fn timing_of(entry: Entry, cell: Cell, before: Makeup) -> Timing {
  match arrival(entry, cell.product, cell.day) {
    :before_cutoff => :in_time
    :after_cutoff if was_shown_as_in_time(entry, before, cell.day, []) => :in_time
    :after_cutoff if entry.overrules => :overruled
    :after_cutoff | :out_of_reach => :too_late
  }
}

// Whether any of a day's entries was written between some bread's cutoff and the day's end. If none
// was, one reading will do for all three.
pub fn readings_may_differ(entries: [Entry], day: Day) -> Bool {
  entries.any(entry => entry.written.day <= day and entry.first_open.any(first => day < first))
}
