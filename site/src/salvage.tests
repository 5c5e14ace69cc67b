// It's what a tab reads on opening, when it knows of no earlier save.
fn read_afresh(save: Str) -> Logbook { salvaged(save, Logbook {}) }

// The entry for Tide pool 2 is the middle one of three.
fn save_with(first: Entry, middle: Str, last: Entry) -> Text {
  `{"last":"maze-7","entries":{"pool-1":`
    + json.encode(first)
    + `,"pool-2":`
    + middle
    + `,"maze-7" : `
    + json.pretty(json.encode(last))
    + `}}`
}

test "damage to one entry spares the rest" (entries: [Entry; 3], cut: u8, junk: Text) {
  damaged = json.encode(entries[1]).first_bytes(cut) + junk
  book = read_afresh(save_with(entries[0], damaged, entries[2]))
  expect book.entries.get("pool-1") == entries[0] and book.entries.get("maze-7") == entries[2]
}

test "an entry that only lacks its closing brace is kept" (entries: [Entry; 3]) {
  whole = json.encode(entries[1])
  save = save_with(entries[0], whole.first_bytes(whole.size - 1), entries[2])
  expect read_afresh(save).entries.values() == entries
}

test "damage that names another reef doesn't replace that one's entry" {
  starred = Entry { standing: :unaided }
  book = read_afresh(save_with(starred, each(`"pool-1":`, `"pool-1":{},"maze-7":{}`), starred))
  expect book.entries.values() == [starred, starred]
}

test "a save that's cut short keeps the entries that are whole" {
  first = Entry { hints: 3, standing: :solved }
  save = save_with(first, `{"hints":1}`, first).cut_text(`"hints":1`).0
  expect read_afresh(save).entries.values() == [first]
}

test "a bad entry doesn't lose the reef that was last played, nor that an entry" {
  expect read_afresh(save_with(Entry {}, "7", Entry {})).last == "maze-7"
  expect read_afresh(`{"last":7,"entries":{"pool-1":{"hints":2}}}`).entry(Dive {}).hints == 2
}

expect read_afresh("not json") == Logbook {}

fn book_of(played: [(Dive, Entry)], last: Dive) -> Logbook {
  Logbook { last: last.code(), entries: Map.of(played, ((dive, entry)) => (dive.code(), entry)) }
}

test "whatever the page writes is read whole" (played: List<(Dive, Entry)>, last: Dive?) {
  // A first hint is saved before any reef has been recorded as the last.
  book = Logbook { ..book_of(played, Dive {}), last: last?.code() else "" }
  reading = reading_of(json.encode(book), Logbook {})
  expect reading.book == book and not reading.is_damaged
}

// None of these turns a word of the save into another that the page writes.
type Slip = wrong_letter | lost_letter | extra_letter | capital | padded_number | signed_number

fn misspelled(word: Str, slip: Slip) -> Text {
  match slip {
    :wrong_letter => "{word[..word.size - 1]}z"
    :lost_letter => word[1..]
    :extra_letter => "{word} "
    :capital => word.upper_ascii()
    :padded_number => if word.has('-') { word.replace("-", "-0") } else { "{word}0" }
    :signed_number => if word.has('-') { word.replace("-", "-+") } else { "+{word}" }
  }
}

test "any word that's misspelled is noticed, and costs only the entry that it's in" (
  played: [(Dive, Entry); 3],
  last: Dive,
  slip: Slip,
) {
  book = book_of(played, last)

  // Every second piece is a word that was in quotes.
  pieces = json.encode(book).split('"').list().map(piece => "{piece}")
  var inside: Text? = none
  for at in 1..pieces.size by 2 {
    if book.entries.has(pieces[at]) and pieces[at + 1].starts_with(":") { inside = pieces[at] }
    var damaged = copy pieces, spared = copy book.entries
    damaged[at] = misspelled(pieces[at], slip)
    spared.retain((code, _) => code != inside)
    reading = reading_of(damaged.join(`"`), Logbook {})
    expect reading.is_damaged and reading.book.entries == spared

    // What's saved next is sound.
    expect not reading_of(json.encode(reading.book), Logbook {}).is_damaged
  }
}

test "a name that's added anywhere is noticed, and costs only the entry that it's in" (
  entries: [Entry; 2],
  name: Text,
) {
  save = json.encode(book_of([(Dive {}, entries[0]), (Dive { number: 2 }, entries[1])], Dive {}))
  starts =
    ["pool-1", "pool-2"].map(code => save.find_bytes(`"` + code + `":`) else panic("it's there"))
  for at, byte in save.bytes {
    if byte != '{' { continue }
    damaged = "{save[..=at]}{json.quote("x{name}")}:\{},{save[at + 1..]}"
    reading = reading_of(damaged, Logbook {})
    expect reading.is_damaged
    expect reading.book.entries.values()
      == if at > starts[1] {
        entries[..1]
      } else if at > starts[0] {
        entries[1..]
      } else {
        entries[..]
      }
  }
}

test "entries are kept from under a damaged name, even beside the right one" {
  save = `{"entries":{"pool-1":{"hints":1}},"entrias":{"pool-1":{"hints":22},"pool-2":{"hints":3}}}`
  expect reading_of(save, Logbook {}).book.entries.values().map(it => it.hints) == [1, 3]
}

test "what's in a reef's own place counts, even if it's bad and a stray one isn't" {
  save = `{"entries":{"pool-1":{"hints":"x"},"pool-2":{"pool-1":{"hints":7}}}}`
  expect read_afresh(save).entries.is_empty()
}

test "a reef's code is an unknown name inside an entry" {
  reading = reading_of(`{"entries":{"pool-1":{"hints":1,"pool-2":0}}}`, Logbook {})
  expect reading.is_damaged and reading.book.entries.is_empty()
}

test "a code that's changed to one that the save already has is noticed" {
  save = `{"entries":{"pool-1":{"standing":"unaided"},"pool-1":{}}}`
  reading = reading_of(save, Logbook {})
  expect reading.is_damaged and reading.book.entry(Dive {}).standing == :unaided
}

test "a name that's left out isn't damage" {
  save = each(`{}`, `{"last":"pool-1"}`, `{"entries":{"pool-1":{},"pool-2":{"notes":{}}}}`)
  expect not reading_of(save, Logbook {}).is_damaged
}
