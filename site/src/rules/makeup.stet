// Works out what an order is made up of, by applying the entries oldest first.
import ./days { Day, Weekday }
import ./entry { Cell, Change, Count, Ending, Entry, Opening, Weekly, WeeklyLine }
import ./lateness { Reading, applies, readings_may_differ }
import ./old_patterns { continued_lines }
import ./order { Order }
import ./product { ProductId }
import ./shares { Share, moved, patterned }

// The shares in `usual` add up to the weekly pattern, and those in `once` to the day's one-time
// change, if it has one.
pub type Makeup {
  pub readonly product: ProductId,
  pub readonly usual: List<Share>,
  pub readonly once: List<Share> = [],
  is_paused: Bool = false,
  opening: Opening = :as_usual,
  is_discontinued: Bool = false,
}
  // The bread's own share comes first, and each of the others has moved into it.
  claim @usual.size > 0 and @usual[0].product == @product and @usual[0].route.is_empty()
  claim every share in @usual { share.once is none }
  claim every at in 1..@usual.size { @usual[at].route.last()?.into == @product }
  // With no other share, a one-time change is simply the number that was asked for.
  claim @usual.size > 1 or @once.is_empty() or @is_called()

// Whether the day's whole number was given on the phone.
pub spec fn Makeup.is_called(self) -> Bool {
  @once.size == 1
    and @once[0].product == @product
    and @once[0].once is not none
    and @once[0].route.is_empty()
}

pub fn Makeup.new(product: ProductId) -> Makeup { Makeup { product, usual: [Share { product }] } }

// The weekly pattern's number and what's delivered, for claims, in which a sum can't overflow.
pub spec fn Makeup.on(self, weekday: Weekday) -> Int { @usual.sum(share => share.on(weekday)) }

pub spec fn Makeup.quantity(self, day: Day) -> Int {
  if @is_discontinued { return 0 }
  if not @once.is_empty() { return @once.sum(share => share.quantity()) }
  if @is_paused or @opening == :closed { return 0 }
  @on(Order { opening: @opening }.weekday(day))
}

pub fn Makeup.order(self) -> Order {
  claim every day: Day { result.quantity(day) == @quantity(day) }
  claim every weekday in 0..7 { result.week[weekday] == @on(weekday) }

  week: List<Count> = List.filled_by(7, weekday => @usual.sum(share => share.on(weekday)))
  once: Count? = if @once.is_empty() { none } else { @once.sum(share => share.quantity()) }
  Order { week, once, is_paused: @is_paused, opening: @opening, is_discontinued: @is_discontinued }
}

// Whether a line is for this day, and for this bread or one that it replaces.
pub fn Makeup.follows(self, line: WeeklyLine, day: Day) -> Bool {
  line.days.has(day)
    and (line.product == @product
      or (line.asked_from is not none and @usual.any(share => share.product == line.product)))
}

// Whether a line gives only a part of this order, since it starts before a switch.
pub fn Makeup.carries_over(self, line: WeeklyLine) -> Bool {
  line.product != @product or @usual.any(share => share.is_added_to(line))
}

// Only an old book has any `continued` lines.
pub fn Makeup.with_pattern(take self, weekly: Weekly, day: Day, continued: [WeeklyLine]) -> Makeup {
  var lines = weekly.lines.filter(line => @follows(line, day))
  if not continued.is_empty() { lines += continued.filter(line => @follows(line, day)) }
  if lines.is_empty() { return self }
  if not @once.is_empty() {
    @once = patterned(@once, lines.filter(line => @carries_over(line)))
  }

  @usual = patterned(@usual, lines)
  self
}

// None of the pattern's lines for this order starts before a switch.
pub spec fn Makeup.is_given_whole(self, weekly: Weekly, day: Day) -> Bool {
  every line in weekly.lines {
    if @follows(line, day) { not @carries_over(line) and not line.keeps_later }
  }
}

pub proof fn a_whole_pattern_is_the_week(
  makeup: Makeup,
  weekly: Weekly,
  line: WeeklyLine,
  day: Day,
) {
  require makeup.is_given_whole(weekly, day)
  require weekly.lines.first_where(it => it.product == makeup.product and it.days.has(day)) == line

  spec after = makeup.with_pattern(weekly, day, [])
  claim every weekday in 0..7 { after.on(weekday) == line.week[weekday] }

  spec lines = weekly.lines.filter(it => makeup.follows(it, day))
  prove lines.first() == line
  prove after.usual == patterned(makeup.usual, lines)
  prove after.usual[0].week == line.week and not after.usual[0].is_covered()
  prove every at in 1..after.usual.size { after.usual[at].is_covered() }
}

pub proof fn a_whole_pattern_leaves_the_day(makeup: Makeup, weekly: Weekly, day: Day) {
  spec after = makeup.with_pattern(weekly, day, [])
  claim identical(after, Makeup { ..makeup, usual: after.usual, once: after.once })
  claim after.once.is_empty() == makeup.once.is_empty()
  claim if makeup.is_given_whole(weekly, day) or makeup.is_called() { after.once == makeup.once }
}

// A pause or a closing cancels the one-time changes within it, but one that's made later stands.
fn Makeup.after(take self, change: Change, day: Day, continued: [WeeklyLine]) -> Makeup {
  match change {
    :weekly(weekly) => @with_pattern(weekly, day, continued)
    :once(once) => {
      line = once.lines.first_where(it => it.product == @product) else return self
      whole = Share { product: @product, once: line.quantity }
      Makeup { ..self, once: if line.quantity is none { [] } else { [whole] } }
    }
    :pause(pause) => {
      Makeup { ..self, is_paused: pause.is_away, once: if pause.is_away { [] } else { @once } }
    }
    :holiday(holiday) => {
      is_closed = holiday.opening == :closed
      Makeup { ..self, opening: holiday.opening, once: if is_closed { [] } else { @once } }
    }
    :ending(ending) => if ending.product == @product {
      Makeup { ..Makeup(@product), is_discontinued: true }
    } else {
      self
    }
    :called_off(_) | :price(_) | :credit(_) | :issue(_) => self
  }
}

// The shares that add up to what's delivered.
pub fn Makeup.delivered(self, day: Day) -> List<Share> {
  claim result.sum(share => share.quantity()) == @quantity(day) and not result.is_empty()

  if not @once.is_empty() and not @is_discontinued { return @once }
  once: Count? = if @is_discontinued or @is_paused or @opening == :closed { 0 } else { none }
  weekday = Order { opening: @opening }.weekday(day)
  @usual.map(share => Share { ..share, once, weekday })
}

// Takes on the order of a product that's discontinued from the day `from`, on top of this one.
pub fn Makeup.plus(take self, other: Makeup, from: Day, day: Day) -> Makeup {
  claim if not @is_discontinued { result.quantity(day) == @quantity(day) + other.quantity(day) }

  // A one-time change of either bread doesn't become part of the pattern.
  claim every weekday in 0..7 { result.on(weekday) == @on(weekday) + other.on(weekday) }

  is_plain = @once.is_empty()
    and other.once.is_empty()
    and @is_paused == other.is_paused
    and @opening == other.opening
    and not other.is_discontinued
  usual = @usual + moved(other.usual, @product, from)
  if is_plain { return Makeup { ..self, usual } }
  once = @delivered(day) + moved(other.delivered(day), @product, from)
  Makeup { ..self, usual, once }
}

// The cell whose order this entry moves into the given one, if it does that, and from which day.
pub fn replaced_cell(entry: Entry, cell: Cell) -> (Cell, Day)? {
  :ending(ending) = entry.change else return none
  if ending.replacement_for(cell.customer) != cell.product { return none }
  if not entry.is_before_cutoff(ending.product, cell.day) { return none }
  (Cell { ..cell, product: ending.product }, ending.from)
}

pub fn Makeup.keeps_quantity(self, change: Change, day: Day, without: [Ending]) -> Bool {
  @after(change, day, continued_lines(change, without)).order().quantity(day)
    == @order().quantity(day)
}

// What `lateness.applies` works out, in other words, and in a form in which a sum can't overflow.
pub spec fn Makeup.holds(
  self,
  entry: Entry,
  reading: Reading,
  cell: Cell,
  without: [Ending],
) -> Bool {
  (change, day) = (entry.change, cell.day)
  if change is :ending(ending) and without.has(ending) { return false }
  if entry.is_before_cutoff(cell.product, day) { return true }
  if reading == :at_cutoff or day < entry.written.day or change is :ending(_) | :called_off(_) {
    return false
  }

  reading == :asked
    or entry.overrules
    or (entry.is_late_only_if_listed
      and @after(change, day, continued_lines(change, without)).quantity(day) == @quantity(day))
}

pub fn called_off(entry: Entry, cell: Cell) -> Ending? {
  :called_off(ending) = entry.change else return none
  if entry.is_before_cutoff(cell.product, cell.day) { ending } else { none }
}

// A proof's own lists have no limit, so `resolved` has this one built by code.
pub fn also(without: [Ending], ending: Ending) -> List<Ending> { without + [ending] }

// What `resolve` works out, in the form that proofs can follow an entry at a time.
pub spec fn resolved(entries: [Entry], reading: Reading, cell: Cell, without: [Ending]) -> Makeup {
  claim result.product == cell.product

  last = entries.last() else return Makeup(cell.product)
  earlier = entries[..entries.size - 1]
  if called_off(last, cell) is some(ending) {
    return resolved(earlier, reading, cell, also(without, ending))
  }

  makeup = resolved(earlier, reading, cell, without)
  if not makeup.holds(last, reading, cell, without) { return makeup }
  next = if replaced_cell(last, cell) is some((replaced, from)) {
    makeup.plus(resolved(earlier, reading, replaced, without), from, cell.day)
  } else {
    makeup.after(last.change, cell.day, continued_lines(last.change, without))
  }

  // It's always the same bread's, but a proof knows nothing of a call that runs out of memory.
  if next.product == cell.product { next } else { makeup }
}

// The readings only differ in what they make of a late entry.
pub proof fn readings_agree(entries: [Entry], reading: Reading, cell: Cell, without: [Ending]) {
  require not readings_may_differ(entries, cell.day)
  claim resolved(entries, reading, cell, without) == resolved(entries, :delivered, cell, without)

  if entries.last() is some(last) {
    earlier = entries[..entries.size - 1]
    readings_agree(earlier, reading, cell, without)
    if called_off(last, cell) is some(ending) {
      readings_agree(earlier, reading, cell, also(without, ending))
    }

    if replaced_cell(last, cell) is some((replaced, _)) {
      readings_agree(earlier, reading, replaced, without)
    }
  }
}

// The entries have to be just those that concern the cell's customer on its day. Each goes by the
// cutoff of the cell's own bread, even if it's about one that this has replaced. The endings in
// `without` are taken never to have been entered.
pub fn resolve(entries: [Entry], reading: Reading, cell: Cell, without: [Ending] = []) -> Makeup {
  claim result == resolved(entries, reading, cell, without)

  // Calling off an ending alters how all the entries before it read, so those come first.
  var makeup = Makeup(cell.product), done = 0
  if entries.find_last_where(entry => called_off(entry, cell) is not none) is some(at) {
    ending = called_off(entries[at], cell) else panic("that's what was found")
    makeup = resolve(entries[..at], reading, cell, without: also(without, ending))
    done = at + 1
  }

  for at in done..entries.size {
    // So far, the order is what the earlier entries alone would make it.
    invariant makeup == resolved(entries[..at], reading, cell, without)

    entry = entries[at]
    if not applies(entry, reading, cell, makeup, without) { continue }
    if replaced_cell(entry, cell) is some((replaced, from)) {
      makeup =
        makeup.plus(resolve(entries[..at], reading, replaced, without: without), from, cell.day)
    } else {
      makeup = makeup.after(entry.change, cell.day, continued_lines(entry.change, without))
    }
  }

  makeup
}
