// Keeps the logbook in the browser, where other tabs save it too.
import storage
import widgets/toasts
import ./logbook { Logbook }
import ./salvage { Reading, read_whole, reading_of }

pub const save_key = "logbook"

// A slot reads all of a save or none, and stops reading once a write has failed. So it's only used
// to write. It tells the player of a failure, and copies what it can't read to "logbook.unread".
live slot = storage.slot(save_key, Logbook {}, from_text: read_whole)

// The save as this tab last read or wrote it.
var seen = reading_of(Storage.get(:local, save_key), Logbook {})

// That save, with any changes that couldn't be written yet.
pub var book = @seen.book

task check_first_reading { report_damage() }

fn report_damage() {
  if not @seen.is_damaged { return }
  toasts.show("Some of your saved progress couldn’t be read.", kind: :warning, duration: 0s)
}

pub fn read_again() {
  text = Storage.get(:local, save_key)
  if text == @seen.text { return }
  newest = reading_of(text, @seen.book)
  var merged = copy newest.book
  merged.merge(@seen.book, @book)
  @book = merged
  @seen = newest
  report_damage()
}

pub fn change(make_change: fn(edit Logbook)) {
  read_again()
  make_change(edit @book)
  @slot.set(@book)
  if not @slot.has_failed {
    @seen = Reading { text: Storage.get(:local, save_key), book: @book }
  }
}
