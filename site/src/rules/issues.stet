// A month's statements as they were issued. They hold all that they show, even the names and our
// details, so nothing that happens to the book afterward can alter them.
import json { Json }
import time { YearMonth }
import ./book { Book }
import ./days { Day }
import ./entry { CustomerId }
import ./our_details { Details }
import ./runs { Run }

pub data IssuedStatement { customer: CustomerId, name: Text, address: Text, runs: List<Run> }
pub IssuedStatement is Json

// The statements are numbered on from `first_number`. They're frozen, since the book is often
// copied.
pub data Issue is Json {
  month: YearMonth,
  first_number: Int,
  breads: List<Text>,
  statements: Frozen<List<IssuedStatement>>,
  details: Details = Details {},
  // A month that was issued before statements had dates has none, and no details.
  issued_on: Day? = none,
}

pub fn Issue.next_number(self) -> Int { @first_number + @statements.value.size }

// Oldest first.
pub fn issued_months(book: Book) -> List<Issue> {
  book.entries.filter_map(entry => if entry.change is :issue(it) { it } else { none })
}

// The one month that can be issued next. Before the first, any can.
pub fn next_month(issues: [Issue]) -> YearMonth? { (try issues.last()).month.plus_months(1) }

pub fn is_never_billed(issues: [Issue], month: YearMonth) -> Bool {
  issues.first() is some(first) and month < first.month
}

// The issues with statements that would be gone if another book took this one's place.
pub fn lost(book: Book, replacement: Book) -> List<Issue> {
  kept = issued_months(replacement)
  issued_months(book).filter(issue => not issue.statements.value.is_empty() and not kept.has(issue))
}
