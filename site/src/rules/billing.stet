// Enters what's only about money. No cutoff applies to that, since it alters no order.
import ./book { Book }
import ./charges { charged }
import ./days { Day, Stamp, date_of, days_of }
import ./entry { Cell, Change, Count, Credit }
import ./issues { Issue, IssuedStatement, is_never_billed, issued_months, next_month }
import ./lateness { Reading }
import ./months { Bills, draft }
import ./runs { runs_of }

// Returns false if it's refused.
pub fn enter(edit book: Book, change: Change, note: Str, now: Stamp) -> Bool {
  claim result == is_allowed(old book, change, note, now.day)
  claim if not result { identical(book, old book) }
  claim if result { book == (old book).with_change(change, now, note, false) }
  claim every cell: Cell {
    every reading: Reading {
      book.order_in(cell, reading) == (old book).order_in(cell, reading)
    }
  }

  if not is_allowed(book, change, note, now.day) { return false }
  book.write(change, now, note: note)
  true
}

pub fn is_allowed(book: Book, change: Change, note: Str, today: Day) -> Bool {
  claim if result { change.is_billing() }
  claim if change is :price(_) { result }

  // A credit is for a past day, has a reason, and doesn't exceed what's charged.
  claim if change is :credit(credit) {
    result
      == (credit.day < today
        and not is_never_billed(issued_months(book), date_of(credit.day).year_month())
        and credit.pieces <= charged(book, credit.cell()).pieces()
        and (credit.pieces == 0 or not note.is_blank()))
  }

  // A month is issued only when it's over, with a price on every line of its draft.
  claim if result and change is :issue(issue) {
    bills = draft(book, issue.month, today)
    days_of(issue.month).last < today
      and issue == numbered(book, bills, today)
      and every statement in bills.statements {
        every line in statement.lines { line.price is not none }
      }
  }

  // It's dated today, and keeps our details as they are now.
  claim if result and change is :issue(issue) {
    issue.issued_on == today and issue.details == book.details
  }

  // The months go in order, and so do the numbers.
  claim if result and change is :issue(issue) {
    match issued_months(book).last() {
      some(last) => last.month.plus_months(1) == issue.month
        and issue.first_number == last.first_number + last.statements.value.size
      none => issue.first_number == 1
    }
  }

  match change {
    :price(_) => true
    :credit(credit) => credit_problem(book, credit, note, today) is none
    :issue(issue) => {
      bills = draft(book, issue.month, today)
      issue_problem(book, bills, today) is none and issue == numbered(book, bills, today)
    }
    :weekly(_) | :once(_) | :pause(_) | :holiday(_) | :ending(_) | :called_off(_) => false
  }
}

pub type CreditProblem = not_past | never_billed | more_than(Count) | no_reason

pub fn credit_problem(book: Book, credit: Credit, reason: Str, today: Day) -> CreditProblem? {
  if credit.day >= today { return :not_past }
  if is_never_billed(issued_months(book), date_of(credit.day).year_month()) { return :never_billed }
  limit = charged(book, credit.cell()).pieces()
  if credit.pieces > limit { return :more_than(limit) }
  if credit.pieces > 0 and reason.is_blank() { :no_reason } else { none }
}

pub type IssueProblem = out_of_turn | not_over | unpriced

pub fn issue_problem(book: Book, bills: Bills, today: Day) -> IssueProblem? {
  issues = issued_months(book)
  if not issues.is_empty() and next_month(issues) != bills.month { return :out_of_turn }
  if days_of(bills.month).last >= today { return :not_over }
  if bills.is_priced() { none } else { :unpriced }
}

// A draft that has all its prices, as it would be issued today.
pub fn numbered(book: Book, bills: Bills, today: Day) -> Issue {
  statements = bills.statements.map(it => {
    runs = runs_of(it.lines) else panic("every line has a price")
    IssuedStatement { customer: it.customer, name: it.name, address: it.address, runs }
  })

  first_number = issued_months(book).last()?.next_number() else 1
  Issue {
    month: bills.month,
    first_number,
    breads: bills.breads,
    statements: Frozen.of(statements),
    details: bills.details,
    issued_on: today,
  }
}
