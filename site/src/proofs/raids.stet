part of raids

proof fn home_is_owned(puzzle: Puzzle, fish: Fish) {
  require fish < puzzle.fish_count()
  claim if are_apart(puzzle.answer) { owns(puzzle.reef, puzzle.answer, fish, puzzle.answer[fish]) }
}

// A shortest swim from a fish's home never comes back into its garden.
proof fn garden_comes_first(puzzle: Puzzle, fish: Fish, cells: [Cell]) {
  require fish < puzzle.fish_count()
  require every at, cell in cells {
    puzzle.reef.water.has(cell) and puzzle.reef.steps(puzzle.answer[fish], cell) == at
  }

  require every at in 1..cells.size { grid.touches(cells[at - 1], cells[at]) }
  claim every at, cell in cells {
    owns(puzzle.reef, puzzle.answer, fish, cell) == (at < count_owned(puzzle, fish, cells))
  }

  if cells.size > 0 { garden_comes_first(puzzle, fish, cells[..cells.size - 1]) }
  if cells.size > 1 {
    way_back_is_owned(puzzle, fish, cells[cells.size - 2], cells[cells.size - 1])
  }
}

proof fn way_back_is_owned(puzzle: Puzzle, fish: Fish, back: Cell, cell: Cell) {
  require fish < puzzle.fish_count() and grid.touches(back, cell)
  require puzzle.reef.water.has(back) and puzzle.reef.water.has(cell)
  require puzzle.reef.steps(puzzle.answer[fish], back)
    < puzzle.reef.steps(puzzle.answer[fish], cell)
  claim if owns(puzzle.reef, puzzle.answer, fish, cell) {
    owns(puzzle.reef, puzzle.answer, fish, back)
  }

  prove every home in puzzle.answer {
    puzzle.reef.steps(home, cell) <= puzzle.reef.steps(home, back) + 1
  }
}

// How many cells of the route from the fish's home to this one are outside its garden.
spec fn overshoot(puzzle: Puzzle, fish: Fish, cell: Cell) -> Int {
  if fish >= puzzle.fish_count() or not puzzle.reef.water.has(cell) { return 0 }
  route = puzzle.reef.route(puzzle.answer[fish], cell)
  route.size - count_owned(puzzle, fish, route)
}

spec fn is_exit(puzzle: Puzzle, fish: Fish, cell: Cell) -> Bool {
  overshoot(puzzle, fish, cell) == 2
}

spec fn has_exit(puzzle: Puzzle, fish: Fish) -> Bool {
  any cell in puzzle.reef.water { is_exit(puzzle, fish, cell) }
}

// A route that goes too far can be shortened a step at a time.
proof fn exit_is_on_the_way(puzzle: Puzzle, fish: Fish, cell: Cell) {
  require fish < puzzle.fish_count() and puzzle.reef.water.has(cell)
  require every exit in puzzle.reef.water { puzzle.reef.route(puzzle.answer[fish], exit) returns _ }
  require overshoot(puzzle, fish, cell) >= 2
  claim has_exit(puzzle, fish)
  decreases puzzle.reef.steps(puzzle.answer[fish], cell)

  if not is_exit(puzzle, fish, cell) {
    home = puzzle.answer[fish]
    back = puzzle.reef.step_back(home, cell)

    // The shorter route only lacks one cell, so it can't skip past an overshoot of two.
    prove puzzle.reef.route(home, cell) == puzzle.reef.route(home, back) + [cell]
    exit_is_on_the_way(puzzle, fish, back)
  }
}

// The route to a rival's home goes far enough, since the rival wins or ties its last two cells.
proof fn some_route_leaves(puzzle: Puzzle, fish: Fish) {
  require fish < puzzle.fish_count() and are_apart(puzzle.answer) and puzzle.fish_count() >= 2
  require every exit in puzzle.reef.water { puzzle.reef.route(puzzle.answer[fish], exit) returns _ }
  claim has_exit(puzzle, fish)

  goal = puzzle.answer[if fish == 0 { 1 } else { 0 }]
  route = puzzle.reef.route(puzzle.answer[fish], goal)
  prove route.size >= 3
  prove grid.touches(goal, route[route.size - 2])
  prove puzzle.reef.steps(goal, route[route.size - 2]) <= 1
  prove not owns(puzzle.reef, puzzle.answer, fish, route[route.size - 2])
  garden_comes_first(puzzle, fish, route)
  exit_is_on_the_way(puzzle, fish, goal)
}
