// Keeps the logbook in the browser, where other tabs save it too.
import json
import storage
import widgets/toasts
import ./logbook { Logbook }
import ./salvage { salvaged }

pub const save_key = "logbook"

// A slot reads all of a save or none, so it's only used to write. It tells the player when that
// fails, and first copies a save that it can't read to "logbook.unread".
live slot = storage.slot(save_key, Logbook {})

var text_seen = Storage.get(:local, save_key)
pub var book = logbook_in(@text_seen, Logbook {})

fn logbook_in(stored: Text?, known: Logbook) -> Logbook {
  text = stored else return Logbook {}
  json.try_decode<Logbook>(text) else salvaged(text, known: known)
}

task report_damage {
  run while @slot.is_unreadable

  toasts.show("Some of your saved progress couldn’t be read.", kind: :warning, duration: 0s)
}

pub fn read_again() {
  @slot.read_again()
  text = Storage.get(:local, save_key)
  if text == @text_seen or @slot.has_failed { return }
  @book = logbook_in(text, @book)
  @text_seen = text
}

pub fn change(make_change: fn(edit Logbook)) {
  read_again()
  make_change(edit @book)
  changed = @book
  @slot.change(it => it = copy changed)
  @text_seen = Storage.get(:local, save_key)
}
