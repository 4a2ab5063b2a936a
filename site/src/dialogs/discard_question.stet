// Asks whether to discard an unreadable book. `dialog.confirm` has no place for its download, so
// this question has a dialog of its own.
import icons { Icon }
import widgets/dialog
import ../backup

// Why the question has come up.
pub table Purpose | title: Str {
  tidying_up      | "Discard the unreadable book?"
  making_room     | "The unreadable book has to go"
}

data Question { text: Text, purpose: Purpose }

var question: Question? = none
var answer: Bool? = none

pub fn agrees_to_discard(text: Str, purpose: Purpose) -> Bool {
  @question = Question { text, purpose }
  @answer = none
  on_exit(() => @question = none)
  await until @answer is not none
  @answer == true
}

pub view DiscardQuestion() {
  asked = @question else return

  <dialog.AlertDialog class="discard" aria-label={asked.purpose.title} on.close={@answer = false}>
    <h2>{asked.purpose.title}</h2>
    <p>
      if asked.purpose == :making_room {
        "This browser has no room to keep its text and save the new book too. "
      }
      "Once it's discarded, it can't be brought back, so download it first if you may need it."
    </p>
    // A double click on the last question's yes mustn't land on this one's.
    <footer class="row">
      <button class="danger" on.click={@answer = true}>"Discard it"</button>
      <button class="end" autofocus on.click={@answer = false}>"Cancel"</button>
      <button on.click={backup.download_unreadable(asked.text)}>
        <Icon name={icons.download}/>"Download its text"
      </button>
    </footer>
  </dialog.AlertDialog>
}
