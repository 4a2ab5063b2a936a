// The page's state: the book that's saved in this browser, and the office's clock.
import json { Json }
import storage
import ./rules/book { Book }
import ./rules/days { Stamp }
import ./sample { sample_book }

data Saved is Json { book: Book, is_sample: Bool = false }

pub var now = wall_clock()
pub live today = @now.day

var first_visit = Saved { book: sample_book(wall_clock().day), is_sample: true }
live saved = storage.slot("order-book", @first_visit, area: :unsent)

pub live book = @saved.value.book

fn wall_clock() -> Stamp {
  minutes = Clock.now().ms().floor_div(60_000) + Window.utc_offset_minutes()
  Stamp { day: minutes.floor_div(1440), minute: minutes.floor_mod(1440) }
}

// It wakes at the start of each minute, since that's when a cutoff passes.
task keep_time {
  loop {
    await sleep(Duration.from_ms(60_000 - Clock.now().ms().floor_mod(60_000)))
    @now = wall_clock()
  }
}
