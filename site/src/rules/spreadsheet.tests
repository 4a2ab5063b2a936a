import ./book { Customer }
import ./fixtures { credited, january, lark, monday, morning, once, priced_book, rolls, rye }
import ./months { draft }

test "names are quoted and can't run as formulas, and a missing price isn't a zero" {
  var book = priced_book()
  book.revise_customer(lark, Customer { name: `=Lark, "The"` })
  book.write(once(lark, rye, monday + 5, 4), morning)
  book.write(credited(lark, rolls, monday + 5, 3), morning, note: "Burnt")
  rows = csv.rows(as_csv(draft(book, january, monday + 6)), ',')
  expect rows.filter(row => row[2] == "1970-01-10").map(row => row.join("|")) == [
    `draft|'=Lark, "The"|1970-01-10|Sourdough|delivered|6|2.00|12.00`,
    `draft|'=Lark, "The"|1970-01-10|Rolls|delivered|20|0.50|10.00`,
    `draft|'=Lark, "The"|1970-01-10|Rolls|credit|-3|0.50|-1.50`,
    `draft|'=Lark, "The"|1970-01-10|Rye|delivered|4|no price|`,
  ]
}
