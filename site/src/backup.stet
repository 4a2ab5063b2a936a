// The steps that replace the whole book, and the backup that guards against them.
import browser
import router
import widgets/dialog
import widgets/toasts
import ./dialogs/discard_question { agrees_to_discard }
import ./office
import ./rules/book { Book }
import ./rules/days { date_of }
import ./rules/issues { Issue, lost }
import ./saved_book { NewBook, Replaced, Saved }
import ./stored_texts
import ./words

pub fn download() {
  Files.download(File([saved_book.as_text()], "standing-orders-{date_of(office.today)}.json"))
}

pub fn download_unreadable(text: Str) {
  Files.download(File([text], "standing-orders-unreadable.txt"))
}

var chosen_file: File? = none

pub fn restore(file: File) { @chosen_file = file }

// This isn't an action, since the file's field is replaced once it has been used, and a question
// that was asked from its handler would be withdrawn along with it.
task restore_chosen_file {
  run while @chosen_file is not none

  file = copy (@chosen_file else return)
  text = await Files.read_text(file)
  if saved_book.read(text else "") is some(saved) {
    await offer(saved)
  } else {
    toasts.show("That file isn't a backup of an order book. Nothing was changed.", kind: :error)
  }

  @chosen_file = none
}

fn offer(saved: Saved) {
  cafes = saved.book.customers.size.with_noun("café", "cafés")
  breads = saved.book.products.size.with_noun("bread", "breads")
  detail = "It has {cafes} and {breads}. It replaces the whole book, even the started batches."
  new = NewBook {
    book: saved.book,
    is_sample: saved.is_sample,
    warned_of: lost(office.book, saved.book),
  }

  is_agreed = await dialog.confirm(
    "Restore this backup?",
    detail: detail + warning(new.warned_of),
    accept: "Restore",
    is_destructive: true,
  )
  if is_agreed and await replace(new) == :saved { toasts.show("Restored.", kind: :success) }
}

pub action start_empty() {
  skip if running

  detail = "This erases every café, bread and order that's here now."
  new = NewBook { book: Book(), warned_of: lost(office.book, Book()) }
  is_agreed = await dialog.confirm(
    "Start an empty book?",
    detail: detail + warning(new.warned_of),
    accept: "Erase and start",
    is_destructive: true,
  )
  if is_agreed and await replace(new) is :saved | :unsaved { router.push("/") }
}

// If an unreadable book is in the way, this asks to discard that, and tries again.
fn replace(new: NewBook) -> Replaced {
  var outcome = saved_book.replace_book(new)
  if copy outcome is :needs_room(text) {
    if not await agrees_to_discard(text, :making_room) { return outcome }
    outcome = saved_book.replace_book(new, given_up: text)
  }

  match outcome {
    :saved | :unsaved => {}
    :would_lose_more => toasts.show(
      "Nothing was changed, since another tab has issued statements. Check this again.",
      kind: :warning,
    )
    :needs_room(_) => toasts.show(
      "This browser couldn't save that book even so. Nothing was changed.",
      kind: :error,
    )
  }

  outcome
}

pub action discard_unreadable(text: Text) {
  skip if running

  if not await agrees_to_discard(text, :tidying_up) { return }
  if stored_texts.discard_unreadable(text) { return toasts.show("Discarded the unreadable book.") }
  toasts.show(
    "Nothing was discarded, since another tab has changed the book. Check this again.",
    kind: :warning,
  )
}

// It's a sentence to add to the question, or nothing.
fn warning(issues: [Issue]) -> Text {
  if issues.is_empty() { return "" }
  count = issues.sum(issue => issue.statements.value.size)
  statements = count.with_noun("issued statement", "issued statements")
  months =
    Set.of([issues[0].month, issues[issues.size - 1].month]).keys().map(words.month).join(" to ")
  " {statements} would be lost, for {months}, and their numbers could be given out again."
}
