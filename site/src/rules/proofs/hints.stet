part of hints

spec fn are_left(puzzle: Puzzle, marks: Notes, open: [List<Cell>]) -> Bool {
  are_open(open, puzzle.answer)
    and every fish, homes in open { homes == marks.open_homes(puzzle.reef, fish) }
}

proof fn dead_end_is_solved(puzzle: Puzzle, marks: Notes, open: [List<Cell>]) {
  require are_left(puzzle, marks, open) and is_dead_end(puzzle.reef, puzzle.clues, open)
  require every patch in marks.placed { not is_stray(puzzle, marks, patch) }
  claim marks.solves(puzzle)

  prove every fish, home in puzzle.answer { marks.home_of(puzzle.reef, fish) == home } by {
    last_home_is_found(puzzle, marks, fish)
  }
}

proof fn last_home_is_found(puzzle: Puzzle, marks: Notes, fish: Fish) {
  require fish < puzzle.fish_count()
    and marks.open_homes(puzzle.reef, fish).has(puzzle.answer[fish])
  require every cell in marks.open_homes(puzzle.reef, fish) { cell == puzzle.answer[fish] }
  require every patch in marks.placed { not is_stray(puzzle, marks, patch) }
  claim marks.home_of(puzzle.reef, fish) == puzzle.answer[fish]

  left = marks.open_homes(puzzle.reef, fish)
  prove left.size < 2 or left[0] != left[1]
}
