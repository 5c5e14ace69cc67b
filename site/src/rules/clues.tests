import ./sketches { at, cells, channel, patch, reef_of }

test "a border needs the right fish on each side" {
  clue = Clue.border(patch(0, "A3"), patch(1, "A4"))
  expect clue.holds(channel(), cells("A2 A5"))
  expect not clue.holds(channel(), cells("A5 A2"))
  expect not clue.holds(channel(), cells("A2 A6"))
}

test "a dispute is between the two fish that it names, and no others" {
  pool = reef_of(". . . .\n. . . .\n. . . .")
  clue = Clue.dispute(at("B2"), 0, 1)
  expect clue.holds(pool, cells("A2 B3 C4"))
  expect not clue.holds(pool, cells("A2 B3 C2"))
  expect not clue.holds(pool, cells("A2 B3 B2"))
}

test "a garden's size has to be exact, and its cell has to be in that garden" {
  homes = cells("A1 A5")
  expect Clue.garden(patch(1, "A7"), 4).holds(channel(), homes)
  expect not Clue.garden(patch(1, "A7"), 5).holds(channel(), homes)
  expect not Clue.garden(patch(1, "A3"), 4).holds(channel(), homes)
}

test "a fish can't live in the coral" {
  expect fits(channel(), [], cells("A1 A2"))
  expect not fits(channel(), [], cells("A1 B2"))
}
