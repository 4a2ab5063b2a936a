// Works out what an order is made up of, by applying the entries oldest first.
import ./days { Day }
import ./entry { Cell, Change, Count, Ending, Entry, Opening, Reading, Weekly, WeeklyLine }
import ./order { Order }
import ./product { ProductId }
import ./shares { Share, patterned }

// The shares in `usual` add up to the weekly pattern, and those in `once` to the day's one-time
// change, if it has one.
pub type Makeup {
  product: ProductId,
  pub readonly usual: List<Share>,
  pub readonly once: List<Share> = [],
  is_paused: Bool = false,
  opening: Opening = :as_usual,
  is_discontinued: Bool = false,
}

pub fn Makeup.new(product: ProductId) -> Makeup { Makeup { product, usual: [Share { product }] } }

pub fn Makeup.order(self) -> Order {
  week: List<Count> = List.filled_by(7, weekday => @usual.sum(share => share.on(weekday)))
  once: Count? = if @once.is_empty() { none } else { @once.sum(share => share.quantity()) }
  Order { week, once, is_paused: @is_paused, opening: @opening, is_discontinued: @is_discontinued }
}

// Whether a line is for this day, and for this bread or one that it replaces.
pub fn Makeup.follows(self, line: WeeklyLine, day: Day) -> Bool {
  line.days.has(day)
    and (line.product == @product
      or (line.starts is not none and @usual.any(share => share.product == line.product)))
}

// Whether a line gives only a part of this order, since it starts before a switch.
fn Makeup.carries_over(self, line: WeeklyLine) -> Bool {
  line.product != @product or @usual.any(share => share.is_added_to(line))
}

fn Makeup.with_pattern(take self, weekly: Weekly, day: Day, without: [Ending]) -> Makeup {
  var lines = weekly.lines.filter(line => @follows(line, day))
  if not without.is_empty() {
    lines += weekly.continued(without).filter(line => @follows(line, day))
  }

  if lines.is_empty() { return self }
  if not @once.is_empty() {
    @once = patterned(@once, lines.filter(line => @carries_over(line)))
  }

  @usual = patterned(@usual, lines)
  self
}

// A pause or a closing cancels the one-time changes within it, but one that's made later stands.
fn Makeup.after(take self, change: Change, day: Day, without: [Ending]) -> Makeup {
  match change {
    :weekly(weekly) => @with_pattern(weekly, day, without)
    :once(once) => {
      line = once.lines.first_where(it => it.product == @product) else return self
      whole = Share { product: @product, once: line.quantity }
      Makeup { ..self, once: if line.quantity is none { [] } else { [whole] } }
    }
    :pause(pause) => {
      Makeup { ..self, is_paused: pause.is_away, once: if pause.is_away { [] } else { @once } }
    }
    :holiday(holiday) => {
      is_closed = holiday.opening == :closed
      Makeup { ..self, opening: holiday.opening, once: if is_closed { [] } else { @once } }
    }
    :ending(ending) => if ending.product == @product {
      Makeup { ..Makeup(@product), is_discontinued: true }
    } else {
      self
    }
    :called_off(_) => self
  }
}

// The shares that add up to what's delivered.
pub fn Makeup.delivered(self, day: Day) -> List<Share> {
  if not @once.is_empty() and not @is_discontinued { return @once }
  once: Count? = if @is_discontinued or @is_paused or @opening == :closed { 0 } else { none }
  weekday = Order { opening: @opening }.weekday(day)
  @usual.map(share => Share { ..share, once, weekday })
}

// Takes on the order of a product that's discontinued from the day `from`, on top of this one. A
// one-time change of either bread doesn't become part of the pattern.
fn Makeup.plus(take self, other: Makeup, from: Day, day: Day) -> Makeup {
  is_plain = @once.is_empty()
    and other.once.is_empty()
    and @is_paused == other.is_paused
    and @opening == other.opening
    and not other.is_discontinued
  usual = @usual + other.usual.map(share => share.moved(@product, from))
  if is_plain { return Makeup { ..self, usual } }
  once = @delivered(day) + other.delivered(day).map(share => share.moved(@product, from))
  Makeup { ..self, usual, once }
}

// The cell whose order this entry moves into the given one, if it does that, and from which day.
pub fn replaced_cell(entry: Entry, reading: Reading, cell: Cell) -> (Cell, Day)? {
  :ending(ending) = entry.change else return none
  if ending.replacement_for(cell.customer) != cell.product { return none }
  if not entry.counts(reading, ending.product, cell.day) { return none }
  (Cell { ..cell, product: ending.product }, ending.from)
}

fn is_passed_over(entry: Entry, reading: Reading, cell: Cell, without: [Ending]) -> Bool {
  not entry.counts(reading, cell.product, cell.day)
    or (entry.change is :ending(ending) and without.has(ending))
}

fn called_off(entry: Entry, cell: Cell) -> Ending? {
  :called_off(ending) = entry.change else return none
  if entry.is_in_time(cell.product, cell.day) { ending } else { none }
}

// What `resolve` works out, in the form that proofs can follow an entry at a time.
pub spec fn resolved(entries: [Entry], reading: Reading, cell: Cell, without: [Ending]) -> Makeup {
  last = entries.last() else return Makeup(cell.product)
  earlier = entries[..entries.size - 1]
  if called_off(last, cell) is some(ending) {
    return resolved(earlier, reading, cell, without + [ending])
  }

  makeup = resolved(earlier, reading, cell, without)
  if is_passed_over(last, reading, cell, without) { return makeup }
  if replaced_cell(last, reading, cell) is some((replaced, from)) {
    makeup.plus(resolved(earlier, reading, replaced, without), from, cell.day)
  } else {
    makeup.after(last.change, cell.day, without)
  }
}

// The entries have to be just those that concern the cell's customer on its day. Each goes by the
// cutoff of the cell's own bread, even if it's about one that this has replaced. The endings in
// `without` are taken never to have been entered.
pub fn resolve(entries: [Entry], reading: Reading, cell: Cell, without: [Ending] = []) -> Makeup {
  claim result == resolved(entries, reading, cell, without)

  // Calling off an ending alters how all the entries before it read, so those come first.
  var makeup = Makeup(cell.product), done = 0
  if entries.find_last_where(entry => called_off(entry, cell) is not none) is some(at) {
    ending = called_off(entries[at], cell) else panic("that's what was found")
    makeup = resolve(entries[..at], reading, cell, without: without + [ending])
    done = at + 1
  }

  for at in done..entries.size {
    // So far, the order is what the earlier entries alone would make it.
    invariant makeup == resolved(entries[..at], reading, cell, without)

    entry = entries[at]
    if is_passed_over(entry, reading, cell, without) { continue }
    if replaced_cell(entry, reading, cell) is some((replaced, from)) {
      makeup =
        makeup.plus(resolve(entries[..at], reading, replaced, without: without), from, cell.day)
    } else {
      makeup = makeup.after(entry.change, cell.day, without)
    }
  }

  makeup
}
