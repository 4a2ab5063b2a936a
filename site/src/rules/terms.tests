import ./fixtures { january, lark, rolls }
import ./money { Price }
import ./our_details { Details }
import ./statements { StatementLine }

// Each line has its pieces and their price.
fn terms_for(lines: [(Int, Price?)]) -> Terms {
  own = lines.map(((pieces, price)) => {
    StatementLine { day: 0, product: rolls, kind: :correction, pieces, price }
  })

  statement = Statement { customer: lark, name: "Lark", address: "", lines: own }
  details = Details { how_to_pay: "Cash.", days_to_pay: 7 }
  terms_of(Bills { month: january, breads: [], statements: [statement], details }, statement)
}

test "there's nothing to pay up to $0.00, unless a piece has no price" {
  to_pay = Terms.to_pay(due: :after_issue(7), how: "Cash.")
  expect terms_for([(1, 0.01)]) == to_pay
  expect terms_for([(4, 0.00)]) == :nothing_to_pay
  expect terms_for([(2, 0.50), (-1, 1.00)]) == :nothing_to_pay
  expect terms_for([(-1, 0.01)]) == :nothing_to_pay
  expect terms_for([(4, none)]) == to_pay
  expect terms_for([(-4, 3.00), (4, none)]) == to_pay
}
