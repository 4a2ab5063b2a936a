// A month's statements as CSV, with a row for each line.
import csv
import ./days { date_of }
import ./months { Bills }

pub fn as_csv(bills: Bills) -> Text {
  var out = csv.Writer.for_people(',')
  out.write_row(["number", "café", "day", "bread", "kind", "pieces", "price", "amount"])
  for statement in bills.statements {
    number = bills.number(statement.customer).map(it => "{it}") else "draft"
    for line in statement.lines {
      out.write_row([
        number,
        statement.name,
        "{date_of(line.day)}",
        bills.bread(line.product),
        line.kind.label,
        "{line.pieces}",
        line.price.map(price => "{price}") else "no price",
        line.amount().map(amount => "{amount}") else "",
      ])
    }
  }

  // Without this mark, Excel misreads the accents.
  "\u{feff}{out.take_text()}"
}
