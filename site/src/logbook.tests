expect Logbook {}.next_after(Dive { number: 3 }) == Dive { depth: :lagoon }
expect Logbook {}.next_after(Dive { depth: :maze, number: 3 }) == Dive { depth: :maze, number: 4 }
expect Logbook {}.next_after(Dive { number: 9999 }) == Dive {}

test "the next dive passes over finished ones, but not ones that are only started" {
  var book = Logbook {}
  book.entries["pool-2"] = Entry { standing: :solved }
  book.entries["pool-3"] = Entry { standing: :started }
  expect book.next_after(Dive {}) == Dive { number: 3 }
}
