// Where a month stands, and the button that issues it.
import widgets/dialog
import widgets/toasts
import ../office
import ../rules/billing { IssueProblem, issue_problem, numbered }
import ../rules/issues { is_never_billed, next_month }
import ../rules/months { Bills }
import ../saves
import ../words

pub view Standing(bills: Bills) {
  <p class="standing">
    if bills.is_issued() {
      <span class="badge success">"Issued"</span>" These statements never change."
    } else if is_never_billed(office.issues, bills.month) {
      <span class="badge">"Never billed"</span>" It's before the first month that was issued."
    } else {
      <span class="badge warning">"Draft"</span>" It covers the days before today."
    }
  </p>
}

pub view IssueButton(bills: Bills) {
  live problem = issue_problem(office.book, bills, office.today)

  if bills.is_issued() or is_never_billed(office.issues, bills.month) { return }
  <div class="row no-print issuing">
    if @problem is some(it) { <span class="muted">{explanation(it)}</span> }
    <button disabled={@problem is not none} on.click={offer_to_issue(bills)}>
      "Issue {words.month(bills.month)}"
    </button>
  </div>
}

fn explanation(problem: IssueProblem) -> Text {
  match problem {
    :out_of_turn => {
      next = next_month(office.issues) else return "The calendar has no more months."
      "Months go in order, and {words.month(next)} is next."
    }
    :not_over => "It can be issued once it's over."
    :unpriced => "It can't be issued while a piece has no price."
  }
}

// The yes is for the statements that were shown, so it does nothing if they've changed since.
action offer_to_issue(bills: Bills) {
  skip if running

  issue = numbered(office.book, bills, office.today)
  month = words.month(issue.month)
  var detail = "That makes {words.numbers(issue)}, for {words.money(bills.total())} in all."
  if office.issues.is_empty() { detail += " Earlier months will never be billed." }
  detail += " Neither this nor anything before it can be undone."
  if not await dialog.confirm("Issue {month}?", detail: detail, accept: "Issue") { return }
  if saves.issue_month(issue, "Issued {month}.") { return }
  why = if office.issues.any(it => it.month == issue.month) {
    "{month} has already been issued."
  } else {
    "Nothing was issued, since the book has changed. Check these statements again."
  }

  toasts.show(why, kind: :warning)
}
