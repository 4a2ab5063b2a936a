// What has to be said about the book as a whole, on every screen.
import widgets/dialog
import ../backup
import ../office
import ../saves
import ../timekeeper
import ../words

pub view Notices() {
  if office.has_save_failed {
    <p class="alert danger" role="alert">
      <span>
        "This browser couldn't save the book, so the latest changes will be lost when it's closed. "
        <button class="link" on.click={backup.download()}>"Download a copy now"</button>
      </span>
    </p>
  } else if office.is_unreadable {
    <p class="alert danger" role="alert">
      <span>
        "The book that was saved here couldn't be read, so this is the sample. "
        "Download its text or restore a backup in the "
        <a href="/logbook">"logbook"</a>"."
      </span>
    </p>
  } else if office.is_sample {
    <p class="sample no-print">
      "This is a sample bakery, so try anything. "
      <button class="link" on.click={backup.start_empty()}>"Start your own book"</button>
    </p>
  }
  if office.is_clock_behind { <ClockBehind/> }
}

// The page can't tell whether the clock is wrong now or was wrong before, so it has to be told.
view ClockBehind() {
  live device_time = words.date_and_time(timekeeper.device_time)

  <p class="alert warning clock-behind" role="alert">
    <span>
      "This device's clock has gone back to {@device_time}. "
      "The book stays at {words.date_and_time(office.now)}, so that no started batch reopens. "
      "If the clock is wrong, set it, or the next cutoffs will pass late. "
      <button class="link no-print" on.click={offer_to_set_back()}>"The clock is correct"</button>
    </span>
  </p>
}

action offer_to_set_back() {
  skip if running

  if await dialog.confirm(
    "Is it really {words.date_and_time(timekeeper.device_time)}?",
    detail: "Every batch with a later cutoff will be open again, even if its dough has been started.",
    accept: "Go back to this time",
    is_destructive: true,
  ) {
    saves.set_back()
  }
}
