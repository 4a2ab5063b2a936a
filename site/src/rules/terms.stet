// When and how a statement is to be paid.
import ./days { Day }
import ./months { Bills }
import ./our_details { DaysToPay }
import ./statements { Statement }

pub type Due = by(Day) | after_issue(DaysToPay)

pub type Terms =
  | unstated  // It was issued before statements had terms, and has to stay as it was sent.
  | nothing_to_pay
  | to_pay(due: Due?, how: Text)

pub fn terms_of(bills: Bills, statement: Statement) -> Terms {
  // A statement is never due before the day it was issued, and a draft has no due date.
  claim if result is :to_pay(some(:by(last)), _) { bills.issued_on is some(day) and day <= last }

  // No café is told that it has nothing to pay while it owes something, or may.
  claim if result is :nothing_to_pay {
    statement.total() <= 0 and every line in statement.lines { line.price is not none }
  }

  claim (result is :unstated) == (bills.first_number is not none and bills.issued_on is none)
  claim if result is :to_pay(when, how) {
    (statement.total() > 0 or any line in statement.lines { line.price is none })
      and how == bills.details.how_to_pay
      and match (bills.details.days_to_pay, bills.issued_on) {
        (none, _) => when is none
        (some(days), none) => when == :after_issue(days)
        (some(days), some(day)) => when is some(:by(last)) and last - day == days
      }
  }

  if bills.is_issued() and bills.issued_on is none { return :unstated }
  if statement.total() <= 0 and statement.is_priced() { return :nothing_to_pay }
  :to_pay(due: due(bills), how: bills.details.how_to_pay)
}

fn due(bills: Bills) -> Due? {
  days = try bills.details.days_to_pay
  if bills.issued_on is some(day) { :by(day + days) } else { :after_issue(days) }
}
