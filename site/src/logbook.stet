// What's kept between visits.
import json { Json }
import ./rules/depths { Depth, Dive, last_number }
import ./rules/notes { Notes }
import ./rules/puzzle { Puzzle }

pub table Standing | label: Str {
  untouched        | "not started"
  started          | "in progress"
  solved           | "solved"
  unaided          | "solved without hints"
}

Standing is Json

pub fn Standing.is_finished(self) -> Bool { self is :solved | :unaided }

pub data Entry { notes: Notes = Notes {}, hints: Size = 0, standing: Standing = :untouched }
Entry is Json

// `last` and the keys of `entries` are dives' codes.
pub data Logbook { last: Text = "", entries: Map<Text, Entry> = Map() }
pub Logbook is Json

pub fn Logbook.entry(self, dive: Dive) -> Entry { @entries.get(dive.code()) else Entry {} }

// A reef keeps the standing that it was first solved with, even if it's played again.
pub fn Logbook.record(edit self, dive: Dive, puzzle: Puzzle, notes: Notes) {
  spec before = old @entry(dive)
  claim if before.standing.is_finished() {
    @entry(dive).standing == before.standing
  } else {
    @entry(dive).standing.is_finished() == notes.solves(puzzle)
      and (@entry(dive).standing == :unaided) == (notes.solves(puzzle) and before.hints == 0)
  }

  claim @entry(dive).hints == before.hints
  claim if notes.solves(puzzle) {
    @entry(dive).notes.solves(puzzle)
  } else {
    @entry(dive).notes == notes
  }

  claim every code, other in old @entries { code == dive.code() or @entries.get(code) == other }

  @last = dive.code()
  edit entry = @entries.get_or_insert(dive.code(), Entry {})
  entry.notes = as_saved(notes, puzzle)
  if not entry.standing.is_finished() {
    entry.standing = standing_of(notes.solves(puzzle), entry.hints > 0, notes.is_blank())
  }
}

// A solved reef's crosses are dropped, or hundreds of them would pile up for each one.
pub fn as_saved(notes: Notes, puzzle: Puzzle) -> Notes {
  if notes.solves(puzzle) { Notes { placed: notes.located(puzzle) } } else { notes }
}

table standing_of(is_solved: Bool, had_hints: Bool, is_blank: Bool) -> Standing {
  true  | true  | _     => :solved
  true  | false | _     => :unaided
  false | _     | true  => :untouched
  false | _     | false => :started
}

pub fn Logbook.count_hint(edit self, dive: Dive) {
  spec before = old @entry(dive)
  claim @entry(dive).hints > 0
  claim if Size.of(before.hints + 1) is some(hints) { @entry(dive) == Entry { ..before, hints } }
  claim every code, other in old @entries { code == dive.code() or @entries.get(code) == other }
  claim never panics

  // A save may already hold the largest count.
  edit entry = @entries.get_or_insert(dive.code(), Entry {})
  entry.hints = Size.of(entry.hints + 1) else entry.hints
}

// Brings a tab's unsaved changes into a newer save. They're how `mine` differs from `base`.
pub fn Logbook.merge(edit self, base: Logbook, mine: Logbook) {
  claim every code: Text {
    (before, theirs) = (base.entries.get(code) else Entry {}, (old @entries).get(code))
    if mine.entries.get(code) is some(changed) and changed != before {
      @entries.get(code) == merged(before, changed, theirs else Entry {})
    } else {
      @entries.get(code) == theirs
    }
  }

  for code, changed in mine.entries {
    before = base.entries.get(code) else Entry {}
    if changed != before {
      @entries[code] = merged(before, changed, @entries.get(code) else Entry {})
    }
  }
}

fn merged(base: Entry, mine: Entry, theirs: Entry) -> Entry {
  claim result.notes == mine.notes
  claim if theirs.hints >= base.hints
      and Size.of(mine.hints + theirs.hints - base.hints) is some(both) {
    result.hints == both
  }

  // Neither tab loses a star or a solved reef, and none is made up.
  claim (result.standing == :unaided) == (mine.standing == :unaided or theirs.standing == :unaided)
  claim result.standing.is_finished()
    == (mine.standing.is_finished() or theirs.standing.is_finished())

  keeps_theirs = theirs.standing.is_finished() and mine.standing != :unaided
  Entry {
    notes: mine.notes,
    hints: Size.of(mine.hints + max(0, theirs.hints - base.hints)) else mine.hints,
    standing: if keeps_theirs { theirs.standing } else { mine.standing },
  }
}

// The dive to offer after this one. It passes over those that are finished.
pub fn Logbook.next_after(self, dive: Dive) -> Dive {
  var next = following(dive)
  for _ in 0..@entries.size {
    if @entry(next).standing.is_finished() { next = following(next) }
  }

  next
}

// A newcomer is taken deeper after the third reef of each depth.
fn following(dive: Dive) -> Dive {
  if dive.number == 3 and Depth.all.get(Int(dive.depth) + 1) is some(depth) {
    return Dive { depth }
  }

  Dive { ..dive, number: dive.number % last_number + 1 }
}
