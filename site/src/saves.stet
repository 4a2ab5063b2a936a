// Each thing that the office can save, and the toast that tells how it went.
import widgets/toasts
import ./office
import ./rules/amendments { Amendment }
import ./rules/book { Customer }
import ./rules/entry { Credit, CustomerId, Entry, NewPrice }
import ./rules/issues { Issue }
import ./rules/our_details { Details }
import ./rules/product { ProductId, Recipe }
import ./rules/review { Request }
import ./saved_book
import ./timekeeper

fn save(amendment: Amendment) -> Bool {
  outcome = saved_book.commit(amendment)
  if outcome == :out_of_date {
    toasts.show(
      "Nothing was saved, since another tab has changed the book. Check this again.",
      kind: :warning,
    )
  }

  outcome == :accepted
}

// Returns false if the request has to be looked at again.
pub fn write(request: Request, news: Str) -> Bool { add_entry(:request(request), news) }

pub fn save_price(price: NewPrice) -> Bool {
  add_entry(:billing(:price(price), ""), "Saved the price.")
}

pub fn save_credit(credit: Credit, reason: Str) -> Bool {
  news = if credit.pieces == 0 { "Removed the credit." } else { "Saved the credit." }
  add_entry(:billing(:credit(credit), reason), news)
}

// It's dated afresh, since the question may have been open overnight.
pub fn issue_month(issue: Issue, news: Str) -> Bool {
  at = timekeeper.check_clock()
  add_entry(:billing(:issue(Issue { ..issue, issued_on: office.book.time_at(at).day }), ""), news)
}

fn add_entry(amendment: Amendment, news: Str) -> Bool {
  is_written = save(amendment)
  if is_written and not office.has_save_failed { announce(news) }
  is_written
}

// Only the newest entry can be undone, so its toast takes the place of the one before.
action announce(news: Text) {
  restart if running

  if not office.book.can_undo(office.now) { return toasts.show(news, kind: :success) }
  written = copy office.book.entries.last()
  if await toasts.show_with_button(news, "Undo", kind: :success) { undo(written) }
}

pub fn undo(written: Entry?) {
  if save(:undo(written)) {
    toasts.show("Undone.")
  } else {
    toasts.show(
      "That can't be undone now, since a cutoff has passed or the book has changed.",
      kind: :warning,
    )
  }
}

// With no id, it adds a product. Returns false if it has to be looked at again.
pub fn save_product(id: ProductId?, recipe: Recipe) -> Bool { save(:product(id, recipe)) }

// With no id, it adds a customer. Returns none if it has to be looked at again.
pub fn save_customer(id: CustomerId?, customer: Customer) -> CustomerId? {
  if not save(:customer(id, customer)) { return none }
  id else CustomerId(office.book.customers.size - 1)
}

// Returns false if they have to be looked at again.
pub fn save_details(details: Details) -> Bool {
  is_saved = save(:details(details))
  if is_saved and not office.has_save_failed { toasts.show("Saved our details.", kind: :success) }
  is_saved
}

// Goes back to the device's time, which reopens the batches whose cutoffs are still to come by it.
pub fn set_back() {
  timekeeper.forget_later_time()
  if office.is_clock_behind { _ = save(:set_back) }
}
