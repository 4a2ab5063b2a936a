// The order book. Its fields can only be changed here, so its claims hold whatever the page does.
import json { Json }
import ./days { Day, Span, Stamp, last_day }
import ./entry { Cell, Change, Count, CustomerId, Ending, Entry }
import ./lateness { Reading }
import ./makeup { Makeup, resolve, resolved }
import ./order { Order }
import ./our_details { Details }
import ./product { Product, ProductId, Recipe }

pub data Customer is Json { name: Text, phone: Text = "", address: Text = "", note: Text = "" }

pub type Book {
  pub readonly customers: List<Customer> = [],
  pub readonly products: List<Product> = [],
  pub readonly entries: List<Entry> = [],
  pub readonly details: Details = Details {},
  // When it was last amended. The sample has none, and nor has a book from an earlier version.
  amended_at: Stamp? = none,
}

pub Book is Json

pub fn Book.new() -> Book { Book {} }

pub fn Book.customer(self, id: CustomerId) -> read Customer { @customers[Int(id)] }
pub fn Book.product(self, id: ProductId) -> read Product { @products[Int(id)] }

pub fn Book.customer_ids(self) -> List<CustomerId> {
  claim result.size == @customers.size and every index, id in result { Int(id) == index }

  List.filled_by(@customers.size, index => CustomerId(index))
}

pub fn Book.product_ids(self) -> List<ProductId> {
  List.filled_by(@products.size, index => ProductId(index))
}

// The time to go by. It's never before the last amendment, even if the clock has gone back since.
pub fn Book.time_at(self, clock: Stamp) -> Stamp {
  claim not result.is_before(clock)

  clock.or_later(if @amended_at is none { @entries.last()?.written } else { @amended_at })
}

pub fn Book.note_time(edit self, now: Stamp) { @amended_at = now }

pub fn Book.is_started(self, product: ProductId, day: Day, now: Stamp) -> Bool {
  Int(product) < @products.size and day < @product(product).first_open(now)
}

pub fn Book.entries_for(self, customer: CustomerId, day: Day) -> List<Entry> {
  @entries.filter(entry => entry.change.concerns(customer, day))
}

// What `makeup` and `order` work out, in a form that claims can ask of every cell.
pub spec fn Book.makeup_in(self, cell: Cell, reading: Reading) -> Makeup {
  entries = @entries.filter(entry => entry.change.concerns(cell.customer, cell.day))
  resolved(entries, reading, cell, [])
}

pub spec fn Book.order_in(self, cell: Cell, reading: Reading) -> Order {
  @makeup_in(cell, reading).order()
}

pub spec fn Book.quantity_in(self, cell: Cell) -> Int {
  @makeup_in(cell, :delivered).quantity(cell.day)
}

pub fn Book.order(
  self,
  customer: CustomerId,
  product: ProductId,
  day: Day,
  reading: Reading = :delivered,
) -> Order {
  claim result == @order_in(Cell { customer, product, day }, reading)
  claim result.quantity(day) == @makeup_in(Cell { customer, product, day }, reading).quantity(day)

  resolve(@entries_for(customer, day), reading, Cell { customer, product, day }).order()
}

pub fn Book.makeup(
  self,
  cell: Cell,
  reading: Reading = :delivered,
  without: [Ending] = [],
) -> Makeup {
  claim if without.is_empty() { result == @makeup_in(cell, reading) }

  resolve(@entries_for(cell.customer, cell.day), reading, cell, without: without)
}

pub fn Book.quantity(self, customer: CustomerId, product: ProductId, day: Day) -> Count {
  @order(customer, product, day).quantity(day)
}

// The days from `from` on when a customer's weekly pattern may change or a one-time change falls,
// in order. `from` is always the first.
pub fn Book.turning_days(self, customer: CustomerId, from: Day) -> List<Day> {
  var days = Set.of([from])
  for entry in @entries {
    match entry.change {
      :weekly(weekly) if weekly.customer == customer => for line in weekly.lines {
        days.add(line.pattern_start())
        days.add(line.days.first)
        if line.days.last < last_day { days.add(line.days.last + 1) }
      }
      :once(once) if once.customer == customer => days.add(once.day)
      // One that was written late takes effect where each product was still open.
      :ending(ending) => for day in entry.first_open { days.add(max(day, ending.from)) }
      else => {}
    }
  }

  days.keys().filter(day => day >= from).sorted()
}

// The one-time changes that stand for a customer within these days, in order.
pub fn Book.one_time_cells(self, customer: CustomerId, days: Span) -> List<Cell> {
  @turning_days(customer, days.first).filter(day => days.has(day)).flat_map(day => {
    @product_ids()
      .filter(product => @order(customer, product, day).reason() == :once)
      .map(product => Cell { customer, product, day })
  })
}

pub fn Book.add_customer(edit self, customer: Customer) -> CustomerId {
  claim identical(self, Book { ..old self, customers: old @customers + [customer] })

  @customers.push(customer)
  CustomerId(@customers.size - 1)
}

pub fn Book.revise_customer(edit self, id: CustomerId, customer: Customer) {
  claim identical(self, Book { ..old self, customers: @customers })
  claim @customers.size == old @customers.size and @customer(id) == customer

  @customers[Int(id)] = customer
}

pub fn Book.revise_details(edit self, details: Details) { @details = details }

pub fn Book.add_product(edit self, recipe: Recipe) -> ProductId {
  claim identical(self, Book { ..old self, products: old @products + [Product(recipe)] })

  @products.push(Product(recipe))
  ProductId(@products.size - 1)
}

pub fn Book.revise_product(edit self, id: ProductId, recipe: Recipe, now: Stamp) {
  claim identical(self, Book { ..old self, products: @products })
  claim @products.size == old @products.size and @product(id).recipe == recipe

  // Editing a bread neither reopens a started batch nor changes its trays.
  claim every index, was in old @products {
    @products[index].first_open(now) >= was.first_open(now) and every day: Day {
      if day < was.first_open(now) { @products[index].tray_on(day) == was.tray_on(day) }
    }
  }

  @products[Int(id)].revise(recipe, now)
}

pub fn Book.set_back_products(edit self, now: Stamp) {
  @products = @products.map(product => product.set_back(now))
}

// Every change to an order comes through here.
pub fn Book.write(edit self, change: Change, now: Stamp, note: Str = "", overrules: Bool = false) {
  first_open = @products.map(product => product.first_open(now))
  @entries.push(Entry {
    change,
    note,
    written: now,
    first_open,
    overrules,
    is_late_only_if_listed: true,
  })
}

// The last entry can be erased until the next cutoff passes. One that overruled a cutoff can't,
// since the bakers have been told, and nor can an issue.
pub fn Book.can_undo(self, now: Stamp) -> Bool {
  last = @entries.last() else return false
  if last.change is :issue(_) { return false }
  not last.overrules and last.first_open == @products.map(product => product.first_open(now))
}

pub fn Book.undo(edit self, now: Stamp) -> Bool {
  claim result == old @can_undo(now)
  claim if not result { identical(self, old self) }
  claim if result { identical(self, Book { ..old self, entries: @entries }) }
  claim if result { @entries == (old @entries)[..old @entries.size - 1] }
  claim every cell: Cell {
    if (old self).is_started(cell.product, cell.day, now) {
      @order_in(cell, :at_cutoff) == (old self).order_in(cell, :at_cutoff)
        and @quantity_in(cell) == (old self).quantity_in(cell)
    }
  }

  if not @can_undo(now) { return false }
  _ = @entries.pop()
  true
}

// The book as it would be after a change.
pub fn Book.with_change(self, change: Change, now: Stamp, note: Str, overrules: Bool) -> Book {
  var changed = copy self
  changed.write(change, now, note: note, overrules: overrules)
  changed
}
