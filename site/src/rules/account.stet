// What one café owes, by the book as it stands now.
import ./book { Book }
import ./charges { Credited, charged_by, credit_for, credits }
import ./days { Day, Span }
import ./entry { Cell, CustomerId, Entry, NewPrice }
import ./money { Price }
import ./prices { entered, price_of }
import ./product { ProductId }
import ./statements { StatementLine }

// The part of the book that's about one café, picked out once for all the days of a month.
pub type Account {
  pub readonly customer: CustomerId,
  orders: List<Entry>,
  prices: List<List<NewPrice>>,
  given: List<Credited>,
}

pub fn Account.new(book: Book, customer: CustomerId) -> Account {
  // Leaving out the rest of the book makes no difference.
  claim result.customer == customer and result.prices.size == book.products.size
  claim every day: Day { result.entries_on(day) == book.entries_for(customer, day) }
  claim every cell: Cell {
    if cell.customer == customer {
      credit_for(result.given, cell) == credit_for(credits(book), cell)
    }
  }

  own = entered(book).filter(it => it.customer is none or it.customer == customer)
  Account {
    customer,
    orders: book.entries.filter(entry => (entry.change.customer() else customer) == customer),
    prices: book.product_ids().map(product => own.filter(it => it.product == product)),
    given: credits(book).filter(it => it.credit.customer == customer),
  }
}

pub fn Account.price(self, product: ProductId, day: Day) -> Price? {
  price_of(@prices[Int(product)], Cell { customer: @customer, product, day })
}

// The pieces that are charged, less any credit.
spec fn Account.owed(self, product: ProductId, day: Day) -> Int {
  if Int(product) >= @prices.size { return 0 }
  cell = Cell { customer: @customer, product, day }
  due = charged_by(@entries_on(day), cell)
  max(0, due.delivered + due.canceled_late - (credit_for(@given, cell)?.credit.pieces else 0))
}

spec fn pieces_for(lines: [StatementLine], cell: Cell) -> Int {
  lines.sum(line => if line.day == cell.day and line.product == cell.product {
    line.pieces
  } else {
    0
  })
}

// By day, and then by bread.
pub fn Account.lines(self, days: Span) -> List<StatementLine> {
  // Each charged piece is there once, at its day's price, less credits.
  claim every line in result {
    days.has(line.day) and line.price == @price(line.product, line.day)
  }

  claim every cell: Cell {
    pieces_for(result, cell) == if days.has(cell.day) { @owed(cell.product, cell.day) } else { 0 }
  }

  var lines = List<StatementLine>()
  for day in days.first..=days.last {
    invariant every cell: Cell {
      pieces_for(lines, cell)
        == if days.first <= cell.day < day { @owed(cell.product, cell.day) } else { 0 }
    }

    lines.append(@lines_on(day))
  }

  lines
}

pub fn Account.lines_of(self, product: ProductId, day: Day) -> List<StatementLine> {
  @lines_for(@entries_on(day), product, day)
}

fn Account.entries_on(self, day: Day) -> List<Entry> {
  @orders.filter(entry => entry.change.concerns(@customer, day))
}

fn Account.lines_on(self, day: Day) -> List<StatementLine> {
  claim every line in result { line.day == day and line.price == @price(line.product, day) }
  claim every cell: Cell {
    pieces_for(result, cell) == if cell.day == day { @owed(cell.product, day) } else { 0 }
  }

  entries = @entries_on(day)
  var lines = List<StatementLine>()
  for index in 0..@prices.size {
    invariant every cell: Cell {
      pieces_for(lines, cell)
        == if cell.day == day and Int(cell.product) < index { @owed(cell.product, day) } else { 0 }
    }

    lines.append(@lines_for(entries, ProductId(index), day))
  }

  lines
}

// `entries` are those that concern the café on that day.
fn Account.lines_for(self, entries: [Entry], product: ProductId, day: Day) -> List<StatementLine> {
  spec own = Cell { customer: @customer, product, day }
  spec due = charged_by(entries, own)
  spec taken_off = credit_for(@given, own)?.credit.pieces else 0

  claim result.sum(line => line.pieces) == max(0, due.delivered + due.canceled_late - taken_off)
  claim every line in result {
    line.day == day and line.product == product and line.price == @price(product, day)
  }

  cell = Cell { customer: @customer, product, day }
  charged = charged_by(entries, cell)
  price = @price(product, day)

  // An order can shrink after it has been credited, if the book is set back.
  given = credit_for(@given, cell)
  credited = min(given?.credit.pieces else 0, charged.pieces())
  lines = [
    StatementLine { day, product, kind: :delivered, pieces: charged.delivered, price },
    StatementLine { day, product, kind: :canceled_late, pieces: charged.canceled_late, price },
    StatementLine {
      day,
      product,
      kind: :credit,
      pieces: -credited,
      price,
      note: given?.reason else "",
    },
  ]
  lines.filter(line => line.pieces != 0)
}
