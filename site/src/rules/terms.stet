// When and how a statement is to be paid.
import ./days { Day }
import ./months { Bills }
import ./our_details { DaysToPay }
import ./statements { Statement }

pub type Due = by(Day) | after_issue(DaysToPay)

pub type Terms =
  | unstated  // It was issued before statements had terms, and has to stay as it was sent.
  | nothing_to_pay
  | to_pay(due: Due?, how: Text)

pub fn terms_of(bills: Bills, statement: Statement) -> Terms {
  if bills.is_issued() and bills.issued_on is none { return :unstated }
  if statement.total() <= 0 and statement.is_priced() { return :nothing_to_pay }
  :to_pay(due: due(bills), how: bills.details.how_to_pay)
}

fn due(bills: Bills) -> Due? {
  days = try bills.details.days_to_pay
  if bills.issued_on is some(day) { :by(day + days) } else { :after_issue(days) }
}
