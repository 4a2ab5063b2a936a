// The book is a list of entries. None is ever edited, though Undo can take the last one away. Each
// notes which batches had been started when it was written, so what it applies to is settled from
// then on, by the rule in lateness.stet.
import json { Json }
import ./days { Day, Span, Stamp }
import ./issues { Issue }
import ./money { Price }
import ./product { ProductId }

// A customer's place in the book's list.
pub type CustomerId = distinct Int where it >= 0

// One customer's order of one product on one day.
pub data Cell { customer: CustomerId, product: ProductId, day: Day }

pub type Count = Int where it >= 0

// A count for each day, from Monday to Sunday.
pub type Week = List<Count> where it.size == 7

pub const empty_week: Week = [0, 0, 0, 0, 0, 0, 0]

// One bread's pattern on a run of days. A pattern may be saved as several lines, since it can leave
// out a started day, as patterns.stet tells.
pub data WeeklyLine {
  product: ProductId,
  week: Week,
  // The days to which this line gives the week.
  days: Span,
  // The first day for which the pattern was asked for, which decides whether it carries over a
  // switch. A line that was saved before patterns did that has none, and carries nothing over.
  asked_from: Day? = none,
  // The last day for which it was asked for, if a plan follows.
  asked_until: Day? = none,
  // Whether it gives way to a pattern that starts after it.
  keeps_later: Bool = false,
}

pub WeeklyLine is Json { asked_from as "starts", asked_until as "ends" }

// An old line doesn't say when it was asked for, so its own first day has to do.
pub fn WeeklyLine.pattern_start(self) -> Day { @asked_from else @days.first }

pub fn WeeklyLine.starts_before(self, day: Day) -> Bool { @asked_from is some(from) and from < day }

pub data Weekly is Json { customer: CustomerId, lines: List<WeeklyLine> }

// A quantity of none goes back to the usual order.
pub data OnceLine is Json { product: ProductId, quantity: Count? }
pub data Once is Json { customer: CustomerId, day: Day, lines: List<OnceLine> }

// With `is_away` false, it resumes deliveries on those days.
pub data Pause is Json { customer: CustomerId, days: Span, is_away: Bool }

pub type Opening = as_usual | closed | like_sunday
pub data Holiday is Json { days: Span, opening: Opening }

// A customer who has no replacement goes without.
pub data Replacement is Json { customer: CustomerId, product: ProductId }
pub data Ending is Json { product: ProductId, from: Day, replacements: List<Replacement> }

pub fn Ending.replacement_for(self, customer: CustomerId) -> ProductId? {
  @replacements.first_where(it => it.customer == customer)?.product
}

// With no customer, it's the list price. With no price, the customer goes back on the list price.
pub data NewPrice is Json { customer: CustomerId?, product: ProductId, from: Day, price: Price? }

// It takes pieces off the bill, in place of any earlier one. Its entry's note has the reason.
pub data Credit is Json { customer: CustomerId, product: ProductId, day: Day, pieces: Count }

pub fn Credit.cell(self) -> Cell { Cell { customer: @customer, product: @product, day: @day } }

pub type Change =
  | weekly(Weekly)
  | once(Once)
  | pause(Pause)
  | holiday(Holiday)
  | ending(Ending)
  | called_off(Ending)  // The entries before this one are read as though that ending weren't there.
  | price(NewPrice)
  | credit(Credit)
  | issue(Issue)

pub Change is Json { tag = :member("kind") }

pub fn Change.is_billing(self) -> Bool { self is :price(_) | :credit(_) | :issue(_) }

// None if it's for everyone.
pub fn Change.customer(self) -> CustomerId? {
  match self {
    :weekly(weekly) => weekly.customer
    :once(once) => once.customer
    :pause(pause) => pause.customer
    :price(price) => price.customer
    :credit(credit) => credit.customer
    :holiday(_) | :ending(_) | :called_off(_) | :issue(_) => none
  }
}

// The one bread that a price or a credit is about.
pub fn Change.billed_product(self) -> ProductId? {
  match self {
    :price(price) => price.product
    :credit(credit) => credit.product
    else => none
  }
}

// Whether a change may have something to say about this customer's delivery on this day.
pub fn Change.concerns(self, customer: CustomerId, day: Day) -> Bool {
  match self {
    :weekly(weekly) => weekly.customer == customer
    :once(once) => once.customer == customer and once.day == day
    :pause(pause) => pause.customer == customer and pause.days.has(day)
    :holiday(holiday) => holiday.days.has(day)
    :ending(ending) | :called_off(ending) => ending.from <= day
    :price(_) | :credit(_) | :issue(_) => false
  }
}

// `first_open` has each product's first day that hadn't been started when this was written.
// `overrules` says that the office saw what was too late, and chose to change that too.
// With `is_late_only_if_listed`, it's in time for a started order whose quantity it leaves as it
// is. An entry of an earlier version was late for every started order, and stays so.
pub data Entry {
  change: Change,
  note: Text,
  written: Stamp,
  first_open: List<Day>,
  overrules: Bool,
  is_late_only_if_listed: Bool = false,
}

// Every entry has this field, and the browser's room is limited.
pub Entry is Json { is_late_only_if_listed as "listed" }

pub fn Entry.is_before_cutoff(self, product: ProductId, day: Day) -> Bool {
  // A product that was added later had no batch under way.
  first_open = @first_open.get(Int(product)) else return true
  day >= first_open
}
