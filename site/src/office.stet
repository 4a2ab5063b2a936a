// The page's state: the book that's saved in this browser, and the office's clock.
import json { Json }
import locale
import storage
import widgets/toasts
import ./device { wall_clock }
import ./rules/amendments { Amendment, amend }
import ./rules/book { Book, Customer }
import ./rules/entry { Credit, CustomerId, Entry, NewPrice }
import ./rules/issues { Issue, issued, lost }
import ./rules/our_details { Details }
import ./rules/prices { entered }
import ./rules/product { ProductId, Recipe }
import ./rules/review { Request }
import ./rules/soundness { is_sound }
import ./sample { sample_book }
import ./timekeeper

// `edition` changes whenever the whole book is replaced, after which an id means something else.
pub data Saved is Json { book: Book, is_sample: Bool = false, edition: Int = 0 }

// The office's time never goes back by itself, since that would reopen a batch that's been started.
pub live now = @book.time_at(timekeeper.latest_time)
pub live today = @now.day
pub live is_clock_behind = timekeeper.device_time != @now

var opening_day = wall_clock().day

// The sample is told afresh if the day on which the page was opened turns out to be wrong.
live sample_day = min(@opening_day, timekeeper.latest_time.day)
live first_visit = Saved { book: sample_book(@sample_day), is_sample: true }

live saved = storage.slot(
  "order-book",
  @first_visit,
  from_text: read_saved,
  area: :unsent,
  shows_notice: false,
)

pub live book = @saved.value.book
pub live edition = @saved.value.edition
pub live is_sample = @saved.value.is_sample
pub live has_save_failed = @saved.has_failed
pub live is_unreadable = @saved.is_unreadable

// At the next save, the slot moves a text that it couldn't read to a key of its own.
live saved_as_text = storage.slot("order-book", "", from_text: as_is, area: :unsent)
live set_aside = storage.slot("order-book.unread", "", from_text: as_is, area: :unsent)

// The latest saved book that couldn't be read, if there has been one.
pub live unread_text = if @is_unreadable { @saved_as_text.found } else { @set_aside.found }

fn as_is(text: Str) -> Text? { text }

pub live prices = entered(@book)
pub live issues = issued(@book)
pub live customers_by_name = sorted_by_name(@book)

fn sorted_by_name(book: Book) -> List<CustomerId> {
  var customers = book.customer_ids()
  locale.sort_by(edit customers, id => book.customer(id).name)
  customers
}

// Every save comes through here, apart from replacing the whole book. A tab that was frozen may
// have missed another's save, and then nothing that its form has shown or checked can be trusted.
fn commit(amendment: Amendment) -> Bool {
  at = timekeeper.check_clock()
  shown = copy @saved.value
  is_accepted = @saved.change(it => it == shown and amend(edit it.book, amendment, at))
  if not is_accepted and @saved.value != shown {
    toasts.show(
      "Nothing was saved, since another tab has changed the book. Check this again.",
      kind: :warning,
    )
  }

  is_accepted
}

// Returns false if the request has to be looked at again.
pub fn write(request: Request, news: Str) -> Bool { add_entry(:request(request), news) }

pub fn save_price(price: NewPrice) -> Bool {
  add_entry(:billing(:price(price), ""), "Saved the price.")
}

pub fn save_credit(credit: Credit, reason: Str) -> Bool {
  news = if credit.pieces == 0 { "Removed the credit." } else { "Saved the credit." }
  add_entry(:billing(:credit(credit), reason), news)
}

// It's dated afresh, since the question may have been open overnight.
pub fn issue_month(issue: Issue, news: Str) -> Bool {
  at = timekeeper.check_clock()
  add_entry(:billing(:issue(Issue { ..issue, issued_on: @book.time_at(at).day }), ""), news)
}

fn add_entry(amendment: Amendment, news: Str) -> Bool {
  is_written = commit(amendment)
  if is_written and not @saved.has_failed { announce(news) }
  is_written
}

// Only the newest entry can be undone, so its toast takes the place of the one before.
action announce(news: Text) {
  restart if running

  if not @book.can_undo(@now) { return toasts.show(news, kind: :success) }
  written = copy @book.entries.last()
  if await toasts.show_with_button(news, "Undo", kind: :success) { undo(written) }
}

pub fn undo(written: Entry?) {
  if commit(:undo(written)) {
    toasts.show("Undone.")
  } else {
    toasts.show(
      "That can't be undone now, since a cutoff has passed or the book has changed.",
      kind: :warning,
    )
  }
}

// With no id, it adds a product. Returns false if it has to be looked at again.
pub fn save_product(id: ProductId?, recipe: Recipe) -> Bool { commit(:product(id, recipe)) }

// With no id, it adds a customer. Returns none if it has to be looked at again.
pub fn save_customer(id: CustomerId?, customer: Customer) -> CustomerId? {
  if not commit(:customer(id, customer)) { return none }
  id else CustomerId(@book.customers.size - 1)
}

// Returns false if they have to be looked at again.
pub fn save_details(details: Details) -> Bool {
  is_saved = commit(:details(details))
  if is_saved and not @saved.has_failed { toasts.show("Saved our details.", kind: :success) }
  is_saved
}

// Goes back to the device's time, which reopens the batches whose cutoffs are still to come by it.
pub fn set_back() {
  timekeeper.forget_later_time()
  if @is_clock_behind { _ = commit(:set_back) }
}

pub fn saved_text() -> Text { json.encode(@saved.value) }

pub fn read_saved(text: Str) -> Saved? {
  found = try json.try_decode<Saved>(text)
  if is_sound(found.book) { found } else { none }
}

// With `unsaved`, the page goes on with the new book, and warns as it does of any failed save.
pub type Outcome = saved | unsaved | refused | needs_room(unread: Text)

// `warned` has the issues that the office was told it would lose, and it's refused if there are
// others by now. Unreadable text is kept, unless it's the one that's `given_up`. If there's no room
// for both, or for the book even so, nothing changes.
pub fn replace_book(book: Book, warned: [Issue], is_sample: Bool, given_up: Text?) -> Outcome {
  stored = Storage.get(:unsent, "order-book")
  newest = read_saved(stored else "")
  if not lost(newest?.book else @book, book).all(issue => warned.has(issue)) {
    toasts.show(
      "Nothing was changed, since another tab has issued statements. Check this again.",
      kind: :warning,
    )
    return :refused
  }

  // The slot can't take back a save that fails, so here the texts are written first.
  replacement = Saved { book, is_sample, edition: Clock.now().ms() }
  aside = Storage.get(:unsent, "order-book.unread")
  unread = if stored is not none and newest is none { stored } else { aside }
  if unread is some(text) {
    kept = if text == given_up { none } else { unread }
    is_stored = Storage.set(:unsent, "order-book.unread", kept)
      and Storage.set(:unsent, "order-book", json.encode(replacement))
    if not is_stored {
      _ = Storage.set(:unsent, "order-book.unread", aside)
      return :needs_room(text)
    }
  }

  @saved.set(replacement)
  if @saved.has_failed { :unsaved } else { :saved }
}

pub fn discard_unread(text: Str) {
  is_in_place = Storage.get(:unsent, "order-book") == text
  if not is_in_place and Storage.get(:unsent, "order-book.unread") != text {
    return toasts.show(
      "Nothing was discarded, since another tab has changed the book. Check this again.",
      kind: :warning,
    )
  }

  _ = Storage.set(:unsent, "order-book.unread", none)
  if is_in_place {
    // Changes that it had kept from being saved take its place.
    _ = Storage.set(:unsent, "order-book", none)
    if @saved.has_failed { @saved.set(copy @saved.value) }
  }

  toasts.show("Discarded the unreadable book.")
}
