// What every screen reads: the book, and the office's time. saves.stet has the ways to change it.
import locale
import ./rules/book { Book }
import ./rules/entry { CustomerId }
import ./rules/issues { issued_months }
import ./rules/prices { entered }
import ./saved_book
import ./timekeeper

pub live book = saved_book.slot.value.book
pub live edition = saved_book.slot.value.edition
pub live is_sample = saved_book.slot.value.is_sample
pub live has_save_failed = saved_book.slot.has_failed
pub live is_unreadable = saved_book.slot.is_unreadable

// The office's time never goes back by itself, since that would reopen a batch that's been started.
pub live now = @book.time_at(timekeeper.latest_time)
pub live today = @now.day
pub live is_clock_behind = timekeeper.device_time != @now

pub live prices = entered(@book)
pub live issues = issued_months(@book)
pub live customers_by_name = sorted_by_name(@book)

fn sorted_by_name(book: Book) -> List<CustomerId> {
  var customers = book.customer_ids()
  locale.sort_by(edit customers, id => book.customer(id).name)
  customers
}
