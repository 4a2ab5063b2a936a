// The steps that replace the whole book, and the backup that guards against them.
import browser
import router
import widgets/dialog
import widgets/toasts
import ./dialogs/discard_question { agrees_to_discard }
import ./office
import ./rules/book { Book }
import ./rules/days { date_of }
import ./rules/issues { Issue, lost }
import ./words

pub fn download() {
  Files.download(File([office.saved_text()], "standing-orders-{date_of(office.today)}.json"))
}

pub fn download_unreadable(text: Str) {
  Files.download(File([text], "standing-orders-unreadable.txt"))
}

var chosen_file: File? = none

pub fn restore(file: File) { @chosen_file = file }

// This isn't an action, since the file's field is replaced once it has been used, and a question
// that was asked from its handler would be withdrawn along with it.
task restore_chosen_file {
  run while @chosen_file is not none

  file = copy (@chosen_file else return)
  text = await Files.read_text(file)
  if office.read_saved(text else "") is some(saved) {
    await offer(saved)
  } else {
    toasts.show("That file isn't a backup of an order book. Nothing was changed.", kind: :error)
  }

  @chosen_file = none
}

fn offer(saved: office.Saved) {
  cafes = saved.book.customers.size.with_noun("café", "cafés")
  breads = saved.book.products.size.with_noun("bread", "breads")
  detail = "It has {cafes} and {breads}. It replaces the whole book, even the started batches."
  at_stake = lost(office.book, saved.book)
  is_agreed = await dialog.confirm(
    "Restore this backup?",
    detail: detail + warning(at_stake),
    accept: "Restore",
    is_destructive: true,
  )
  if is_agreed and await replace(saved.book, at_stake, saved.is_sample) == :saved {
    toasts.show("Restored.", kind: :success)
  }
}

pub action start_empty() {
  skip if running

  detail = "This erases every café, bread and order that's here now."
  at_stake = lost(office.book, Book())
  is_agreed = await dialog.confirm(
    "Start an empty book?",
    detail: detail + warning(at_stake),
    accept: "Erase and start",
    is_destructive: true,
  )
  if is_agreed and await replace(Book(), at_stake, false) is :saved | :unsaved { router.push("/") }
}

fn replace(book: Book, at_stake: [Issue], is_sample: Bool) -> office.Outcome {
  first_try = office.replace_book(book, at_stake, is_sample, none)
  :needs_room(text) = first_try else return first_try
  if not await agrees_to_discard(text, :making_room) { return :refused }
  outcome = office.replace_book(book, at_stake, is_sample, text)
  if outcome is :needs_room(_) {
    toasts.show("This browser couldn't save that book even so. Nothing was changed.", kind: :error)
  }

  outcome
}

pub action discard_unreadable(text: Text) {
  skip if running

  if await agrees_to_discard(text, :tidying_up) { office.discard_unread(text) }
}

// It's a sentence to add to the question, or nothing.
fn warning(issues: [Issue]) -> Text {
  if issues.is_empty() { return "" }
  count = issues.sum(issue => issue.statements.value.size)
  statements = count.with_noun("issued statement", "issued statements")
  months =
    Set.of([issues[0].month, issues[issues.size - 1].month]).keys().map(words.month).join(" to ")
  " {statements} would be lost, for {months}, and their numbers could be given out again."
}
