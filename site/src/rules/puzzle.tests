import ./sketches { channel, names, patch }

const left = Clue.border(patch(0, "A2"), patch(1, "A3"))
const right = Clue.border(patch(1, "A5"), patch(2, "A6"))

test "a puzzle's answer is worked out from its clues" {
  expect Puzzle.of(channel(), [left, right], 3).map(it => names(it.answer)) == "A1 A4 A7"
}

test "clues with several answers aren't a puzzle" { expect Puzzle.of(channel(), [left], 2) is none }

test "clues that contradict each other aren't a puzzle" {
  expect Puzzle.of(channel(), [left, right, :garden(patch(0, "A1"), 4)], 3) is none
}
