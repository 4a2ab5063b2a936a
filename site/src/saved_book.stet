// The book that's saved in this browser, and the two ways to write it: amending it, and replacing
// it. Telling the office how that went is left to saves.stet and backup.stet.
import json { Json }
import storage
import ./device { wall_clock }
import ./rules/amendments { Amendment, amend }
import ./rules/book { Book }
import ./rules/issues { Issue, lost }
import ./rules/soundness { is_sound }
import ./sample { sample_book }
import ./stored_texts { book_key }
import ./timekeeper

// `edition` changes whenever the whole book is replaced, after which an id means something else.
pub data Saved is Json { book: Book, is_sample: Bool = false, edition: Int = 0 }

var opening_day = wall_clock().day

// The sample is told afresh if the day on which the page was opened turns out to be wrong.
live sample_day = min(@opening_day, timekeeper.latest_time.day)
live first_visit = Saved { book: sample_book(@sample_day), is_sample: true }

pub live slot =
  storage.slot(book_key, @first_visit, from_text: read, area: :unsent, shows_notice: false)

pub fn as_text() -> Text { json.encode(@slot.value) }

pub fn read(text: Str) -> Saved? {
  found = try json.try_decode<Saved>(text)
  if is_sound(found.book) { found } else { none }
}

// A tab that was frozen may have missed another's save. Then it's `out_of_date`, since nothing that
// its form has shown or checked can be trusted.
pub type Committed = accepted | refused | out_of_date

// Every save comes through here, apart from replacing the whole book.
pub fn commit(amendment: Amendment) -> Committed {
  at = timekeeper.check_clock()
  shown = copy @slot.value
  if @slot.change(it => it == shown and amend(edit it.book, amendment, at)) { return :accepted }
  if @slot.value == shown { :refused } else { :out_of_date }
}

// `warned_of` has the issues that the office was told it would lose to this book.
pub data NewBook { book: Book, is_sample: Bool = false, warned_of: List<Issue> }

fn NewBook.loses_no_others(self, current: Book) -> Bool {
  lost(current, @book).all(issue => @warned_of.has(issue))
}

// After either of the last two, nothing has changed.
pub type Replaced =
  | saved
  | unsaved  // The page goes on with the new book, and warns as it does of any failed save.
  | would_lose_more
  | needs_room(unreadable: Text)

// Unreadable text is kept, unless it's the one that's `given_up`.
pub fn replace_book(new: NewBook, given_up: Text? = none) -> Replaced {
  found = stored_texts.look()
  if not new.loses_no_others(found.saved?.book else @slot.value.book) { return :would_lose_more }

  replacement = Saved { book: new.book, is_sample: new.is_sample, edition: Clock.now().ms() }
  if found.unreadable is some(text) {
    kept: Text? = if text == given_up { none } else { text }
    if not stored_texts.store_both(json.encode(replacement), kept) { return :needs_room(text) }
  }

  @slot.set(replacement)
  if @slot.has_failed { :unsaved } else { :saved }
}
