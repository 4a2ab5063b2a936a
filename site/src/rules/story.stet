// Explains a quantity, as the entries that led to it.
import ./book { Book }
import ./days { Day, Weekday }
import ./entry { Cell, Change, Count, Entry, WeeklyLine }
import ./lateness { Timing, timing_of }
import ./makeup { Makeup, resolve, resolved }
import ./product { ProductId }

// `before` and `after` are the quantity on either side of this entry. `weekday` is the one whose
// number the day went by then, which a holiday can make Sunday, and `makeup` is the order then.
pub data Step {
  entry: Entry,
  timing: Timing,
  before: Count,
  after: Count,
  weekday: Weekday,
  makeup: Makeup,
}

pub fn story(book: Book, cell: Cell) -> List<Step> {
  // It ends with what's delivered, and an empty one means that nothing is.
  claim (result.last()?.after else 0) == book.makeup_in(cell, :delivered).quantity(cell.day)
  claim adds_up(result)
  claim every step in result { book.entries.has(step.entry) }

  entries = book.entries_for(cell.customer, cell.day)
  var steps = List<Step>(), makeup = Makeup(cell.product)
  for at, entry in entries {
    invariant makeup == resolved(entries[..at], :delivered, cell, [])
    invariant (steps.last()?.after else 0) == makeup.quantity(cell.day)

    if not mentions(entry.change, cell, makeup) { continue }

    // What was entered after the day had passed is only told if it applies.
    timing = timing_of(entry, cell, makeup)
    if entry.written.day > cell.day and timing == :too_late { continue }
    before = makeup.order().quantity(cell.day)
    next = resolve(entries[..at + 1], :delivered, cell)
    if entry.change is :called_off(_) and next == makeup { continue }
    makeup = next
    order = makeup.order()
    (after, weekday) = (order.quantity(cell.day), order.weekday(cell.day))
    step = Step { entry, timing, before, after, weekday, makeup }
    if after == before and gave_way(step, cell.day) { continue }

    // Patterns that were simply replaced have no part in the answer.
    is_fresh_start = entry.change is :weekly(_) and step.timing == :in_time
    if is_fresh_start and steps.all(it => it.entry.change is :weekly(_)) { steps.clear() }
    steps.push(step)
  }

  steps
}

// It begins from nothing or from a weekly pattern, and no entry that moved the quantity since is
// left out. One that's said to have come too late didn't move it.
spec fn adds_up(steps: [Step]) -> Bool {
  every at, step in steps {
    follows = if at > 0 {
      step.before == steps[at - 1].after
    } else {
      step.before == 0 or step.entry.change is :weekly(_)
    }

    follows and (step.timing != :too_late or step.after == step.before)
  }
}

// A pattern's lines for this order, which may be of a bread that it replaces.
pub fn Step.lines(self, day: Day) -> List<WeeklyLine> {
  :weekly(weekly) = @entry.change else return []
  weekly.lines.filter(line => @makeup.follows(line, day))
}

fn gave_way(step: Step, day: Day) -> Bool {
  step.entry.change is :weekly(_) and step.lines(day).all(line => line.keeps_later)
}

fn mentions(change: Change, cell: Cell, makeup: Makeup) -> Bool {
  match change {
    :weekly(weekly) => weekly.lines.any(line => makeup.follows(line, cell.day))
    :once(once) => once.lines.any(line => line.product == cell.product)
    :pause(_) | :holiday(_) | :called_off(_) => true
    :ending(ending) =>
      ending.product == cell.product or ending.replacement_for(cell.customer) == cell.product
    :price(_) | :credit(_) | :issue(_) => false
  }
}

// Whether a cutoff kept this entry from altering some quantity.
pub fn came_too_late(book: Book, number: Int) -> Bool {
  entry = book.entries[number]
  insisted = Entry { ..copy entry, overrules: true }
  for product, first_open in entry.first_open {
    for day in entry.written.day..first_open {
      for customer in book.customer_ids() {
        if not entry.change.concerns(customer, day) { continue }
        cell = Cell { customer, product: ProductId(product), day }
        earlier = book.entries[..number].filter(it => it.change.concerns(customer, day))
        overruled = resolve(earlier + [copy insisted], :delivered, cell).order()
        if overruled.quantity(day) != resolve(earlier, :delivered, cell).order().quantity(day) {
          return not entry.overrules
        }
      }
    }
  }

  false
}
