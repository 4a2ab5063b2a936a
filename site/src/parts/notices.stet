// What has to be said about the book as a whole, on every screen.
import ../backup
import ../office

pub view Notices() {
  if office.has_save_failed {
    <p class="alert danger" role="alert">
      <span>
        "This browser couldn't save the book, so the latest changes will be lost when it's closed. "
        <button class="link" on.click={backup.download()}>"Download a copy now"</button>
      </span>
    </p>
  } else if office.is_unreadable {
    <p class="alert danger" role="alert">
      <span>
        "The book that was saved here couldn't be read, so this is the sample. Restore a backup in the "
        <a href="/logbook">"logbook"</a>"."
      </span>
    </p>
  } else if office.is_sample {
    <p class="sample no-print">
      "This is a sample bakery, so try anything. "
      <button class="link" on.click={backup.start_empty()}>"Start your own book"</button>
    </p>
  }
}
