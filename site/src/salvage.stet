// Reads a save, or what it can of one that's damaged.
import json { Json, RawJson }
import ./logbook { Entry, Logbook }
import ./rules/depths { Dive }

pub data Reading { text: Text? = none, book: Logbook = Logbook {}, is_damaged: Bool = false }

pub fn reading_of(stored: Text?, known: Logbook) -> Reading {
  text = stored else return Reading {}
  match json.try_decode<Logbook>(text) {
    some(whole) => Reading { text, book: whole }
    none => Reading { text, book: salvaged(text, known: known), is_damaged: true }
  }
}

// The two halves of a Logbook, so that either can be read without the other.
data Bookmark is Json { last: Text }
data Pages is Json { entries: Map<Text, RawJson> }

// What can't be read is taken from `known`, which is the save as this tab last saw it.
fn salvaged(save: Str, known: Logbook = Logbook {}) -> Logbook {
  // What becomes of a reef's entry depends on no other entry's text.
  spec texts = entry_texts(save)
  claim every code, text in texts {
    if json.try_decode<Entry>(text) is some(entry) {
      result.entries.get(code) == entry
    } else {
      result.entries.get(code) == known.entries.get(code)
    }
  }

  var book = Logbook { ..known, last: json.try_decode<Bookmark>(save)?.last else known.last }
  for code, text in entry_texts(save) {
    if json.try_decode<Entry>(text) is some(entry) { book.entries[code] = entry }
  }

  book
}

fn entry_texts(save: Str) -> Map<Text, Text> {
  pages = json.try_decode<Pages>(save) else return texts_after_codes(save)
  var found = Map<Text, Text>()
  for code, entry in pages.entries { found[code] = entry.text() }
  found
}

// In a save that isn't even JSON, an entry is whatever follows a reef's quoted code and a colon.
fn texts_after_codes(save: Str) -> Map<Text, Text> {
  var found = Map<Text, Text>(), rest = save
  while rest.cut('"') is (word, some(after)) {
    if Dive.from_code(word) is not none and after.trim().strip_prefix(":") is some(value) {
      // Damage can repeat a code, and then its fullest entry is the one to keep.
      text = to_closing_brace(value)
      is_fuller = text.size > (found.get(word)?.size else 0)
      if is_fuller and json.try_decode<Entry>(text) is not none { found[word] = text }
    }

    rest = after
  }

  found
}

// No entry that can be read needs a brace inside a string.
fn to_closing_brace(text: Str) -> Text {
  var depth = 0
  for at, byte in text.bytes {
    if byte == '{' { depth += 1 }
    if byte == '}' { depth -= 1 }
    if byte == '}' and depth <= 0 { return text.first_bytes(at + 1) }
  }

  text
}
