// The page's state: the book that's saved in this browser, and the office's clock.
import json { Json }
import locale
import storage
import widgets/toasts
import ./device { wall_clock }
import ./rules/book { Book, Customer }
import ./rules/entry { CustomerId, Entry }
import ./rules/product { ProductId, Recipe }
import ./rules/review { Request, write_as_shown }
import ./rules/soundness { is_sound }
import ./sample { sample_book }

// `edition` changes whenever the whole book is replaced, after which an id means something else.
pub data Saved is Json { book: Book, is_sample: Bool = false, edition: Int = 0 }

pub var now = wall_clock()
pub live today = @now.day

var first_visit = Saved { book: sample_book(wall_clock().day), is_sample: true }

live saved = storage.slot(
  "order-book",
  @first_visit,
  from_text: read_saved,
  area: :unsent,
  shows_notice: false,
)

pub live book = @saved.value.book
pub live edition = @saved.value.edition
pub live is_sample = @saved.value.is_sample
pub live has_save_failed = @saved.has_failed
pub live is_unreadable = @saved.is_unreadable

pub live customers_by_name = sorted_by_name(@book)

fn sorted_by_name(book: Book) -> List<CustomerId> {
  var customers = book.customer_ids()
  locale.sort_by(edit customers, id => book.customer(id).name)
  customers
}

// It wakes at the start of each minute, since that's when a cutoff passes.
task keep_time {
  loop {
    await sleep(Duration.from_ms(60_000 - Clock.now().ms().floor_mod(60_000)))
    check_clock()
  }
}

task catch_up {
  loop {
    await Window.wait_for(["focus", "visibilitychange"])
    check_clock()
  }
}

// Timers stop while a computer sleeps, so whatever changes the book looks at the clock first.
pub fn check_clock() { @now = wall_clock() }

// Returns false if the request has to be looked at again.
pub fn write(request: Request, news: Str) -> Bool {
  check_clock()
  at = copy @now
  is_written = @saved.change(it => write_as_shown(edit it.book, request, at))
  if is_written and not @saved.has_failed { announce(news) }
  is_written
}

// Only the newest entry can be undone, so its toast takes the place of the one before.
action announce(news: Text) {
  restart if running

  if not @book.can_undo(@now) { return toasts.show(news, kind: :success) }
  written = copy @book.entries.last()
  if await toasts.show_with_button(news, "Undo", kind: :success) { undo(written) }
}

// It's told which entry is meant, since another tab may have added one after it.
pub fn undo(written: Entry?) {
  check_clock()
  at = copy @now
  if @saved.change(it => it.book.entries.last() == written and it.book.undo(at)) {
    toasts.show("Undone.")
  } else {
    toasts.show(
      "That can't be undone now, since a cutoff has passed or the book has changed.",
      kind: :warning,
    )
  }
}

// With no id, it adds a product.
pub fn save_product(id: ProductId?, recipe: Recipe) {
  check_clock()
  at = copy @now
  @saved.change(it => match id {
    some(edited) => it.book.revise_product(edited, recipe, at)
    none => _ = it.book.add_product(recipe)
  })
}

// With no id, it adds a customer.
pub fn save_customer(id: CustomerId?, customer: Customer) -> CustomerId {
  @saved.change(it => {
    edited = id else return it.book.add_customer(customer)
    it.book.revise_customer(edited, customer)
    edited
  })
}

pub fn saved_text() -> Text { json.encode(@saved.value) }

pub fn read_saved(text: Str) -> Saved? {
  found = try json.try_decode<Saved>(text)
  if is_sound(found.book) { found } else { none }
}

pub fn replace_book(take book: Book, is_sample: Bool = false) {
  @saved.set(Saved { book, is_sample, edition: Clock.now().ms() })
}
