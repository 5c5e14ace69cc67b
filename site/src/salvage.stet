// Reads a save, or what it can of one that's damaged. A damaged save's entries are looked for in
// two ways, since each finds what the other can't:
//
// - Scanning the text works even if it's no longer JSON, or its entries are under a damaged name.
//   But it takes whatever follows a reef's code for that reef's entry, even inside another entry.
// - Parsing it only works while it's JSON, but then it tells just which entry is in a reef's place.
import json { Json, RawJson }
import ./logbook { Entry, Logbook }
import ./rules/depths { Dive }

pub data Reading { text: Text? = none, book: Logbook = Logbook {}, is_damaged: Bool = false }

pub fn reading_of(stored: Text?, known: Logbook) -> Reading {
  text = stored else return Reading {}
  match read_whole(text) {
    some(whole) => Reading { text, book: whole }
    none => Reading { text, book: salvaged(text, known), is_damaged: true }
  }
}

// It's none if the save is damaged. The page writes an empty `last` if its first save is a hint's.
pub fn read_whole(save: Str) -> Logbook? {
  book = json.decode_strict<Logbook>(save) catch _ { return none }
  if book.last != "" and not is_code(book.last) { return none }
  if book.entries.all((code, _) => is_code(code)) { book } else { none }
}

// A link may say "pool-01", but a reef's entry is only ever looked for under "pool-1".
fn is_code(word: Str) -> Bool { Dive.from_code(word) is some(dive) and dive.code() == word }

// The two halves of a Logbook, so that either can be read without the other.
data Bookmark is Json { last: Text }
data UnreadEntries is Json { entries: Map<Text, RawJson> }

// Some text that was found for a reef, and its entry if that can be read.
type Find { text: Text, entry: Entry? }
  claim if json.decode_strict<Entry>(@text) returns read { @entry == read } else { @entry is none }

fn Find.new(text: Str) -> Find {
  entry = json.decode_strict<Entry>(text) catch _ { return Find { text, entry: none } }
  Find { text, entry }
}

// What can't be read is taken from `known`, which is the save as this tab last saw it.
fn salvaged(save: Str, known: Logbook) -> Logbook {
  // What becomes of a reef's entry depends on no other entry's text.
  spec finds = finds_in(save)
  claim every code, find in finds {
    if json.decode_strict<Entry>(find.text) returns entry {
      result.entries.get(code) == entry
    } else {
      result.entries.get(code) == known.entries.get(code)
    }
  }

  var book = known
  if json.try_decode<Bookmark>(save)?.last is some(last) and is_code(last) { book.last = last }
  for code, find in finds_in(save) {
    if find.entry is some(entry) { book.entries[code] = entry }
  }

  book
}

// What's in a reef's own place overrules what the scan found, even if it can't be read.
fn finds_in(save: Str) -> Map<Text, Find> {
  var finds = scan_for_entries(save)
  parsed = json.try_decode<UnreadEntries>(save) else return finds
  for code, raw in parsed.entries {
    text = raw.text()
    if is_code(code) and finds.get(code)?.text != text { finds[code] = Find(text) }
  }

  finds
}

// An entry is whatever can be read after a reef's quoted code and a colon.
fn scan_for_entries(save: Str) -> Map<Text, Find> {
  var finds = Map<Text, Find>(), rest = save
  while rest.cut('"') is (_, some(after)) {
    rest = after
    (code, value) = code_and_value(after) else continue
    text = mended_entry(value)

    // Damage can repeat a code, and then its fullest entry is the one to keep.
    if text.size <= (finds.get(code)?.text.size else 0) { continue }
    find = Find(text)
    if find.entry is not none { finds[code] = find }
  }

  finds
}

// `text` begins just after an opening quote.
fn code_and_value(text: Str) -> (Str, Str)? {
  (word, some(after)) = text.cut('"') else return none
  if is_code(word) { (word, try after.trim().strip_prefix(":")) } else { none }
}

// The entry that `text` begins with. If it has lost its closing brace, it gets a new one.
fn mended_entry(text: Str) -> Text {
  match end_of_entry(text) {
    :closing_brace(at) => text.first_bytes(at + 1)
    :comma_before_next_entry(at) => text.first_bytes(at) + "}"
    :end_of_text => text
  }
}

type Ending = closing_brace(at: Int) | comma_before_next_entry(at: Int) | end_of_text

// No entry that can be read needs a brace inside a string.
fn end_of_entry(text: Str) -> Ending {
  var depth = 0
  for at, byte in text.bytes {
    if byte == '{' { depth += 1 }
    if byte == '}' { depth -= 1 }
    if byte == '}' and depth <= 0 { return :closing_brace(at) }
    if byte == ',' and depth == 1 and text[at + 1..].trim().strip_prefix(`"`) is some(next) {
      if code_and_value(next) is not none { return :comma_before_next_entry(at) }
    }
  }

  :end_of_text
}
