// Reads a save, or what it can of one that's damaged.
import json { Json, RawJson }
import ./logbook { Entry, Logbook }
import ./rules/depths { Dive }

pub data Reading { text: Text? = none, book: Logbook = Logbook {}, is_damaged: Bool = false }

pub fn reading_of(stored: Text?, known: Logbook) -> Reading {
  text = stored else return Reading {}
  match read_whole(text) {
    some(whole) => Reading { text, book: whole }
    none => Reading { text, book: salvaged(text, known: known), is_damaged: true }
  }
}

// It's none if the save is damaged. The page writes an empty `last` if its first save is a hint's.
pub fn read_whole(save: Str) -> Logbook? {
  book = json.decode_strict<Logbook>(save) catch _ { return none }
  if book.last != "" and not is_code(book.last) { return none }
  if book.entries.all((code, _) => is_code(code)) { book } else { none }
}

fn read_entry(text: Str) -> Entry? {
  json.decode_strict<Entry>(text) catch _ { return none }
}

// A link may say "pool-01", but a reef's entry is only ever looked for under "pool-1".
fn is_code(word: Str) -> Bool { Dive.from_code(word) is some(dive) and dive.code() == word }

// The two halves of a Logbook, so that either can be read without the other.
data Bookmark is Json { last: Text }
data Pages is Json { entries: Map<Text, RawJson> }

// What can't be read is taken from `known`, which is the save as this tab last saw it.
fn salvaged(save: Str, known: Logbook = Logbook {}) -> Logbook {
  // What becomes of a reef's entry depends on no other entry's text.
  spec texts = entry_texts(save)
  claim every code, text in texts {
    if json.decode_strict<Entry>(text) returns entry {
      result.entries.get(code) == entry
    } else {
      result.entries.get(code) == known.entries.get(code)
    }
  }

  var book = known
  if json.try_decode<Bookmark>(save)?.last is some(last) and is_code(last) { book.last = last }
  for code, text in entry_texts(save) {
    if read_entry(text) is some(entry) { book.entries[code] = entry }
  }

  book
}

// An entry that's in its proper place comes before any that's found elsewhere.
fn entry_texts(save: Str) -> Map<Text, Text> {
  var found = texts_after_codes(save)
  pages = json.try_decode<Pages>(save) else return found
  for code, entry in pages.entries {
    if is_code(code) { found[code] = entry.text() }
  }

  found
}

// Even in a save that isn't JSON, an entry is whatever follows a reef's quoted code and a colon.
fn texts_after_codes(save: Str) -> Map<Text, Text> {
  var found = Map<Text, Text>(), rest = save
  while rest.cut('"') is (_, some(after)) {
    if code_and_value(after) is some((code, value)) {
      // Damage can repeat a code, and then its fullest entry is the one to keep.
      text = to_closing_brace(value)
      is_fuller = text.size > (found.get(code)?.size else 0)
      if is_fuller and read_entry(text) is not none { found[code] = text }
    }

    rest = after
  }

  found
}

// `text` begins just after an opening quote.
fn code_and_value(text: Str) -> (Str, Str)? {
  (word, some(after)) = text.cut('"') else return none
  if is_code(word) { (word, try after.trim().strip_prefix(":")) } else { none }
}

// No entry that can be read needs a brace inside a string. One that has lost its closing brace ends
// where the next begins.
fn to_closing_brace(text: Str) -> Text {
  var depth = 0
  for at, byte in text.bytes {
    if byte == '{' { depth += 1 }
    if byte == '}' { depth -= 1 }
    if byte == '}' and depth <= 0 { return text.first_bytes(at + 1) }
    if byte == ',' and depth == 1 and text[at + 1..].trim().strip_prefix(`"`) is some(next) {
      if code_and_value(next) is not none { return text.first_bytes(at) + "}" }
    }
  }

  text
}
