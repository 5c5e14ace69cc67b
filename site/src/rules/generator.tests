import ./clues { fits }
import ./sketches

test "a reef has its depth's fish, and a few clues of every kind" {
  depth = each(Depth.all)
  made = generate(Dive { depth, number: each(1, 2, 3, 4, 5, 6, 9999) })
  expect made.fish_count() == depth.fish_count
  expect has_every_kind(made.clues)
  expect made.clues.size <= 3 * depth.fish_count
}

test "a dive is the same every time, and differs from the next" {
  expect generate(Dive {}) == generate(Dive {})
  expect generate(Dive {}) != generate(Dive { number: 2 })
}

test "trying every pair of homes in a tide pool finds only the answer" {
  made = generate(Dive { number: each(1..=8) })
  for first in made.reef.water {
    for second in made.reef.water {
      expect fits(made.reef, made.clues, [first, second]) == (made.answer == [first, second])
    }
  }
}

// Links and saved marks only name a reef, so a change to the generator would spoil them.
test "the reefs that have been published stay as they are" {
  answers = Depth.all.map(depth => sketches.names(generate(Dive { depth }).answer))
  expect answers == ["E4 D6", "G2 D5 G9", "C7 F9 C1 C4", "I5 G2 A6 F9 F4"]
}
