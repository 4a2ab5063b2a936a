// One day's deliveries, and the trays that have to be baked for them.
import ./book { Book }
import ./days { Day, weekday_of }
import ./entry { Cell, Count, CustomerId, Entry }
import ./lateness { Reading, readings_may_differ }
import ./makeup { readings_agree, resolve, resolved }
import ./order { Order }
import ./product { ProductId, TraySize }

pub type Batch {
  pub readonly ordered: Count,
  pub readonly tray_size: TraySize,
  pub readonly trays: Count,
  pub readonly baked: Count,
  pub readonly spare: Count,
}
  claim @baked == @ordered + @spare
  claim @baked == @trays * @tray_size
  // No tray is baked only to be spare.
  claim @spare < @tray_size

pub fn Batch.new(ordered: Count, tray_size: TraySize) -> Batch {
  claim result.ordered == ordered and result.tray_size == tray_size

  trays = ordered.ceil_div(tray_size)
  baked = trays * tray_size
  Batch { ordered, tray_size, trays, baked, spare: baked - ordered }
}

// What one customer gets of one product. `at_cutoff` and `asked` only differ from `quantity` after
// a late change.
pub data SlipLine {
  key product: ProductId,
  order: Order,
  quantity: Count,
  at_cutoff: Count,
  asked: Count,
  by_pattern: Count,
}

// `entries` are those that concern the customer on that day. `may_differ` is worked out once for
// all its breads.
fn SlipLine.new(entries: [Entry], cell: Cell, may_differ: Bool) -> SlipLine {
  proved require may_differ or not readings_may_differ(entries, cell.day)
  claim result.product == cell.product
  claim result.quantity == resolved(entries, :delivered, cell, []).order().quantity(cell.day)
  claim result.at_cutoff == resolved(entries, :at_cutoff, cell, []).order().quantity(cell.day)
  claim result.asked == resolved(entries, :asked, cell, []).order().quantity(cell.day)

  if not may_differ {
    proof readings_agree(entries, :at_cutoff, cell, [])
    proof readings_agree(entries, :asked, cell, [])
  }

  order = resolve(entries, :delivered, cell).order()
  quantity = order.quantity(cell.day)
  SlipLine {
    product: cell.product,
    order,
    quantity,
    at_cutoff: if may_differ { quantity_in(entries, :at_cutoff, cell) } else { quantity },
    asked: if may_differ { quantity_in(entries, :asked, cell) } else { quantity },
    by_pattern: if order.is_discontinued { 0 } else { order.week[weekday_of(cell.day)] },
  }
}

fn quantity_in(entries: [Entry], reading: Reading, cell: Cell) -> Count {
  resolve(entries, reading, cell).order().quantity(cell.day)
}

// A line that has dropped to nothing is still listed, so that nobody wonders where it went.
pub fn SlipLine.is_listed(self) -> Bool {
  claim if @quantity > 0 or @at_cutoff > 0 { result }

  @quantity > 0 or @asked > 0 or @at_cutoff > 0 or @by_pattern > 0
}

pub fn SlipLine.was_overruled(self) -> Bool { @quantity != @at_cutoff }
pub fn SlipLine.came_too_late(self) -> Bool { @quantity != @asked }

// It has a line for every product, in the book's order.
pub data Delivery { key customer: CustomerId, lines: List<SlipLine> }

pub fn Delivery.new(book: Book, customer: CustomerId, day: Day) -> Delivery {
  claim result.customer == customer and result.lines.size == book.products.size
  claim every index, line in result.lines {
    line.product == ProductId(index)
      and line.quantity == book.quantity(customer, line.product, day)
      and line.at_cutoff
        == book.order(customer, line.product, day, reading: :at_cutoff).quantity(day)
      and line.asked == book.order(customer, line.product, day, reading: :asked).quantity(day)
  }

  entries = book.entries_for(customer, day)
  may_differ = readings_may_differ(entries, day)
  lines = List.filled_by(book.products.size, index => {
    SlipLine(entries, Cell { customer, product: ProductId(index), day }, may_differ)
  })

  Delivery { customer, lines }
}

pub fn Delivery.total(self) -> Int { @lines.sum(line => line.quantity) }

pub data Bake { key product: ProductId, batch: Batch, at_cutoff: Batch }

pub type Sheet {
  pub readonly day: Day,
  pub readonly deliveries: List<Delivery>,
  pub readonly bakes: List<Bake>,
}
  claim every delivery in @deliveries { delivery.lines.size == @bakes.size }
  // A day's production equals its deliveries plus the stated spare.
  claim every index, bake in @bakes {
    bake.batch.baked == @deliveries.sum(it => it.lines[index].quantity) + bake.batch.spare
  }
  // What the bake list says that a batch was is the sum of what its slips say that they were.
  claim every index, bake in @bakes {
    bake.at_cutoff.ordered == @deliveries.sum(it => it.lines[index].at_cutoff)
      and bake.at_cutoff.tray_size == bake.batch.tray_size
  }

pub fn Sheet.new(book: Book, day: Day) -> Sheet {
  // No customer or product is left out, and each line is what the book says.
  claim result.day == day
  claim result.deliveries.size == book.customers.size and result.bakes.size == book.products.size
  claim every index, delivery in result.deliveries {
    delivery.customer == CustomerId(index) and every product, line in delivery.lines {
      line.product == ProductId(product)
        and line.quantity == book.quantity(delivery.customer, line.product, day)
        and line.at_cutoff
          == book.order(delivery.customer, line.product, day, reading: :at_cutoff).quantity(day)
    }
  }

  claim every index, bake in result.bakes {
    bake.product == ProductId(index) and bake.batch.tray_size == book.products[index].tray_on(day)
  }

  deliveries = List.filled_by(book.customers.size, index => Delivery(book, CustomerId(index), day))
  bakes = List.filled_by(book.products.size, index => {
    tray_size = book.products[index].tray_on(day)
    Bake {
      product: ProductId(index),
      batch: Batch(deliveries.sum(it => it.lines[index].quantity), tray_size),
      at_cutoff: Batch(deliveries.sum(it => it.lines[index].at_cutoff), tray_size),
    }
  })

  Sheet { day, deliveries, bakes }
}

pub fn Sheet.ordered(self) -> Int { @bakes.sum(bake => bake.batch.ordered) }
pub fn Sheet.spare(self) -> Int { @bakes.sum(bake => bake.batch.spare) }
pub fn Sheet.trays(self) -> Int { @bakes.sum(bake => bake.batch.trays) }

pub fn Sheet.baked(self) -> Int {
  claim result == @ordered() + @spare()

  @bakes.sum(bake => bake.batch.baked)
}

// One batch by itself, for when the whole sheet isn't needed.
pub fn batch_of(book: Book, product: ProductId, day: Day, reading: Reading = :delivered) -> Batch {
  claim result.ordered == book.customer_ids()
    .sum(customer => book.makeup_in(Cell { customer, product, day }, reading).quantity(day))
  claim result.tray_size == book.product(product).tray_on(day)

  quantities = book.customer_ids()
    .map(customer => book.order(customer, product, day, reading: reading).quantity(day))
  Batch(quantities.sum(), book.product(product).tray_on(day))
}
