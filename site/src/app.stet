// A bakery's book of standing orders. The rules are in rules/, and the book is in saved_book.stet.
import calls { CallError }
import widgets/dialog
import ./device { Device, ThisDevice }
import ./dialogs/discard_question
import ./parts/frame { Frame }
import ./rules/amendments
import ./rules/billing
import ./rules/book
import ./rules/review
import ./sample
import ./saved_book
import ./screens/breads
import ./screens/cafe
import ./screens/cafes
import ./screens/day
import ./screens/holidays
import ./screens/logbook
import ./screens/statements
import ./screens/week
import ./stored_texts
import ./timekeeper

with Device = ThisDevice {}

// Whatever a screen does, an order only changes by way of the review of what's too late.
// `billing.enter` is proved to alter none.
claim never uses book.Book.write except [
  billing.enter,
  review.write_as_shown,
  review.late_batches,
  sample.sample_book,
]

// Nothing is saved but an amendment, a whole book, or the latest time. Unreadable text may be
// discarded.
claim never uses Storage except [
  Storage.get,
  saved_book.commit,
  saved_book.replace_book,
  stored_texts.discard_unreadable,
  timekeeper.check_clock,
  timekeeper.forget_later_time,
]

// Timers stop while a computer sleeps, so each amendment goes by a fresh look at the clock.
claim before amendments.amend(_, _, at) {
  any device.wall_clock returned looked { not at.is_before(looked) }
}

// Only a yes lets the office's time go back.
claim before timekeeper.forget_later_time() { dialog.confirm returned true }

claim before amendments.amend(_, amendment, _) {
  amendment is not :set_back or dialog.confirm returned true
}

// A month is only issued after a yes.
claim before amendments.amend(_, amendment, _) {
  amendment is not :billing(:issue(_), _) or dialog.confirm returned true
}

// The whole book is only replaced after a yes.
claim before saved_book.replace_book(_, _) { dialog.confirm returned true }

// Unreadable text is only discarded after a yes to a question that offered that very text.
claim before stored_texts.discard_unreadable(text) {
  discard_question.agrees_to_discard(text, _) returned true
}

claim before saved_book.replace_book(_, given_up) {
  given_up is not some(text) or discard_question.agrees_to_discard(text, _) returned true
}

view NotFound(error: CallError) at else in Frame {
  <title>"Not found · Standing Orders"</title>
  <h1>{error.message}</h1>
  <p><a href="/">"Go to today's deliveries"</a></p>
}
