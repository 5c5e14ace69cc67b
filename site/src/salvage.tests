// The entry for Tide pool 2 is the middle one of three.
fn save_with(first: Entry, middle: Str, last: Entry) -> Text {
  `{"last":"maze-7","entries":{"pool-1":`
    + json.encode(first)
    + `,"pool-2":`
    + middle
    + `,"maze-7" : `
    + json.pretty(json.encode(last))
    + `}}`
}

test "damage to one entry spares the rest" (entries: [Entry; 3], cut: u8, junk: Text) {
  damaged = json.encode(entries[1]).first_bytes(cut) + junk
  book = salvaged(save_with(entries[0], damaged, entries[2]))
  expect book.entries.get("pool-1") == entries[0] and book.entries.get("maze-7") == entries[2]
}

test "damage that names another reef doesn't replace that one's entry" {
  starred = Entry { standing: :unaided }
  book = salvaged(save_with(starred, each(`"pool-1":`, `"pool-1":{},"maze-7":{}`), starred))
  expect book.entries.values() == [starred, starred]
}

test "a save that's cut short keeps the entries that are whole" {
  first = Entry { hints: 3, standing: :solved }
  save = save_with(first, `{"hints":1}`, first).cut_text(`"hints":1`).0
  expect salvaged(save).entries.values() == [first]
}

test "a bad entry doesn't lose the reef that was last played, nor that an entry" {
  expect salvaged(save_with(Entry {}, "7", Entry {})).last == "maze-7"
  expect salvaged(`{"last":7,"entries":{"pool-1":{"hints":2}}}`).entry(Dive {}).hints == 2
}

expect salvaged("not json") == Logbook {}
