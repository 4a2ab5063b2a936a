// The two texts that the browser keeps for the book. One is the saved book. If that can't be read,
// the next save sets it aside as the other, where it stays until it's discarded.
//
// The screens follow slots. Whatever may lose a text goes to the browser itself, since a frozen
// tab's slots are out of date, and a slot can't take back a save that fails.
import storage
import ./saved_book { Saved }

pub const book_key = "order-book"

// The book's slot chooses this name.
const aside_key = "order-book.unread"

live in_place = storage.slot(book_key, "", from_text: as_is, area: :unsent)
live set_aside = storage.slot(aside_key, "", from_text: as_is, area: :unsent)

fn as_is(text: Str) -> Text? { text }

// The latest saved book that couldn't be read, if there has been one.
pub live unreadable = if saved_book.slot.is_unreadable { @in_place.found } else { @set_aside.found }

fn stored(key: Str) -> Text? { Storage.get(:unsent, key) }

// None removes the text. Returns false if there's no room.
fn store(key: Str, text: Str?) -> Bool { Storage.set(:unsent, key, text) }

// What the browser has at this very moment.
pub data Found { saved: Saved?, unreadable: Text? }

pub fn look() -> Found {
  text = stored(book_key)
  saved = saved_book.read(text else "")
  is_in_place = text is not none and saved is none
  Found { saved, unreadable: if is_in_place { text } else { stored(aside_key) } }
}

// Returns false, with both texts as they were, if there's no room.
pub fn store_both(book: Str, aside: Text?) -> Bool {
  before = stored(aside_key)
  if store(aside_key, aside) and store(book_key, book) { return true }
  _ = store(aside_key, before)
  false
}

// Returns false if the browser no longer has that text.
pub fn discard_unreadable(text: Str) -> Bool {
  is_in_place = stored(book_key) == text
  if not is_in_place and stored(aside_key) != text { return false }

  _ = store(aside_key, none)
  if is_in_place {
    // Changes that it had kept from being saved take its place.
    _ = store(book_key, none)
    if saved_book.slot.has_failed { saved_book.slot.set(copy saved_book.slot.value) }
  }

  true
}
