// What a café is sent for a month.
import json { Json }
import ./days { Day }
import ./entry { CustomerId }
import ./money { Price, Usd }
import ./product { ProductId }

pub table Kind  | label: Str {
  delivered     | "delivered"
  canceled_late | "canceled late"
  credit        | "credit"
  correction    | "correction"
}

pub Kind is Json

// Pieces that are taken off the bill are negative. The note has a credit's reason.
pub data StatementLine {
  day: Day,
  product: ProductId,
  kind: Kind,
  pieces: Int,
  price: Price?,
  note: Text = "",
}

pub fn StatementLine.amount(self) -> Usd? { (try @price) * @pieces }

// A statement's lines are in this order.
pub fn StatementLine.place(self) -> (Bool, Day, Int, Int, Bool) {
  (@kind == :correction, @day, Int(@product), Int(@kind), @pieces > 0)
}

// It leaves out the lines that have no price, so whatever shows it has to flag those.
pub fn total(lines: [StatementLine]) -> Usd { lines.sum(line => line.amount() else 0) }

pub data Statement {
  key customer: CustomerId,
  name: Text,
  address: Text,
  lines: List<StatementLine>,
}

pub fn Statement.total(self) -> Usd { total(@lines) }
pub fn Statement.is_priced(self) -> Bool { @lines.all(line => line.price is not none) }

pub fn Statement.corrections(self) -> List<StatementLine> {
  @lines.filter(line => line.kind == :correction)
}

pub data Subtotal { product: ProductId, price: Price?, pieces: Int }

pub fn Subtotal.amount(self) -> Usd? { (try @price) * @pieces }

// One for each bread at each price, in the order of the breads, and then of the prices' first days.
// They have the month's own charges and credits, and no corrections.
pub fn Statement.subtotals(self) -> List<Subtotal> {
  var sums = Map<(ProductId, Price?), Int>()
  for line in @lines {
    if line.kind != :correction {
      sums.get_or_insert((line.product, line.price), 0) += line.pieces
    }
  }

  sums
    .map(((product, price), pieces) => Subtotal { product, price, pieces })
    .sorted_by(it => Int(it.product))
}
