part of raids

proof fn home_is_owned(puzzle: Puzzle, fish: Fish) {
  require fish < puzzle.fish_count()
  claim if are_apart(puzzle.answer) { owns(puzzle.reef, puzzle.answer, fish, puzzle.answer[fish]) }
}

// A shortest swim from a fish's home never comes back into its garden.
proof fn garden_comes_first(puzzle: Puzzle, fish: Fish, cells: [Cell]) {
  require fish < puzzle.fish_count()
  require every at, cell in cells {
    puzzle.reef.water.has(cell) and puzzle.reef.steps(puzzle.answer[fish], cell) == at
  }

  require every at in 1..cells.size { grid.touches(cells[at - 1], cells[at]) }
  claim every at, cell in cells {
    owns(puzzle.reef, puzzle.answer, fish, cell) == (at < count_owned(puzzle, fish, cells))
  }

  if cells.size > 0 { garden_comes_first(puzzle, fish, cells[..cells.size - 1]) }
  if cells.size > 1 {
    way_back_is_owned(puzzle, fish, cells[cells.size - 2], cells[cells.size - 1])
  }
}

proof fn way_back_is_owned(puzzle: Puzzle, fish: Fish, back: Cell, cell: Cell) {
  require fish < puzzle.fish_count() and grid.touches(back, cell)
  require puzzle.reef.water.has(back) and puzzle.reef.water.has(cell)
  require puzzle.reef.steps(puzzle.answer[fish], back)
    < puzzle.reef.steps(puzzle.answer[fish], cell)
  claim if owns(puzzle.reef, puzzle.answer, fish, cell) {
    owns(puzzle.reef, puzzle.answer, fish, back)
  }

  prove every home in puzzle.answer {
    puzzle.reef.steps(home, cell) <= puzzle.reef.steps(home, back) + 1
  }
}

// How many cells of the route from the fish's home to this one are outside its garden.
spec fn overshoot(puzzle: Puzzle, fish: Fish, cell: Cell) -> Int {
  if fish >= puzzle.fish_count() or not puzzle.reef.water.has(cell) { return 0 }
  route = puzzle.reef.route(puzzle.answer[fish], cell)
  route.size - count_owned(puzzle, fish, route)
}

spec fn is_exit(puzzle: Puzzle, fish: Fish, cell: Cell) -> Bool {
  overshoot(puzzle, fish, cell) == 2
}

spec fn has_exit(puzzle: Puzzle, fish: Fish) -> Bool {
  any cell in puzzle.reef.water { is_exit(puzzle, fish, cell) }
}

// A route that goes too far can be shortened a step at a time.
proof fn exit_is_on_the_way(puzzle: Puzzle, fish: Fish, cell: Cell) {
  require fish < puzzle.fish_count() and puzzle.reef.water.has(cell)
  require every exit in puzzle.reef.water { puzzle.reef.route(puzzle.answer[fish], exit) returns _ }
  require overshoot(puzzle, fish, cell) >= 2
  claim has_exit(puzzle, fish)
  decreases puzzle.reef.steps(puzzle.answer[fish], cell)

  if not is_exit(puzzle, fish, cell) {
    home = puzzle.answer[fish]
    back = puzzle.reef.step_back(home, cell)

    // The shorter route only lacks one cell, so it can't skip past an overshoot of two.
    prove puzzle.reef.route(home, cell) == puzzle.reef.route(home, back) + [cell]
    exit_is_on_the_way(puzzle, fish, back)
  }
}

// The route to a rival's home goes far enough, since the rival wins or ties its last two cells.
proof fn some_route_leaves(puzzle: Puzzle, fish: Fish) {
  require fish < puzzle.fish_count() and are_apart(puzzle.answer) and puzzle.fish_count() >= 2
  require every exit in puzzle.reef.water { puzzle.reef.route(puzzle.answer[fish], exit) returns _ }
  claim has_exit(puzzle, fish)

  goal = puzzle.answer[if fish == 0 { 1 } else { 0 }]
  route = puzzle.reef.route(puzzle.answer[fish], goal)
  prove route.size >= 3
  prove grid.touches(goal, route[route.size - 2])
  prove puzzle.reef.steps(goal, route[route.size - 2]) <= 1
  prove not owns(puzzle.reef, puzzle.answer, fish, route[route.size - 2])
  garden_comes_first(puzzle, fish, route)
  exit_is_on_the_way(puzzle, fish, goal)
}

// Only a fish's own home can be as near as one step to its garden.
proof fn no_rival_lives_beside(puzzle: Puzzle, fish: Fish, owned: Cell, beside: Cell) {
  require are_apart(puzzle.answer) and owns(puzzle.reef, puzzle.answer, fish, owned)
  require puzzle.reef.water.has(owned) and grid.touches(owned, beside)
  claim every rival, home in puzzle.answer { rival == fish or home != beside }

  prove if puzzle.answer.has(beside) { puzzle.reef.steps(beside, owned) <= 1 }
  prove owned == puzzle.answer[fish] or puzzle.reef.steps(puzzle.answer[fish], owned) >= 1
}

spec fn spares_neighbors_until_last(raid: Raid, puzzle: Puzzle, fish: Fish) -> Bool {
  every at in 0..raid.route.size - 1 {
    every rival, home in puzzle.answer { rival == fish or home != raid.route[at] }
  }
}

proof fn only_exit_can_be_a_home(raid: Raid, puzzle: Puzzle, fish: Fish) {
  require are_apart(puzzle.answer) and leaves_garden(raid, puzzle, fish)
  claim spares_neighbors_until_last(raid, puzzle, fish)

  prove every at in 1..raid.route.size - 1 {
    every rival, home in puzzle.answer { rival == fish or home != raid.route[at] }
  } by {
    no_rival_lives_beside(puzzle, fish, raid.route[at - 1], raid.route[at])
  }
}

proof fn one_step_touches(puzzle: Puzzle, from: Cell, to: Cell) {
  require puzzle.reef.water.has(from) and puzzle.reef.water.has(to)
  claim from == to or grid.touches(from, to) or puzzle.reef.steps(from, to) >= 2
}

// A route's first step is to a cell that no other home touches, so it's still in the garden.
proof fn first_step_is_owned(raid: Raid, puzzle: Puzzle, fish: Fish) {
  require are_apart(puzzle.answer) and share_no_neighbor(puzzle.reef, puzzle.answer)
  require leaves_garden(raid, puzzle, fish)
  claim raid.edge >= 1

  (own, next) = (puzzle.answer[fish], raid.route[1])
  prove puzzle.reef.water.has(next) and grid.touches(own, next) and grid.touches(next, own)
  prove puzzle.reef.steps(own, next) <= 1
  prove every rival, home in puzzle.answer {
    rival == fish or (home != next and not grid.touches(home, next))
  }

  prove every rival, home in puzzle.answer {
    rival == fish or puzzle.reef.steps(home, next) >= 2
  } by {
    one_step_touches(puzzle, home, next)
  }

  prove owns(puzzle.reef, puzzle.answer, fish, next)
}

proof fn raids_have_room(planned: [Raid], puzzle: Puzzle, fish: Fish) {
  require if are_apart(puzzle.answer) {
    every raid in planned { leaves_garden(raid, puzzle, fish) }
  }

  claim if are_apart(puzzle.answer) {
    every raid in planned { spares_neighbors_until_last(raid, puzzle, fish) }
  }

  claim if are_apart(puzzle.answer) and share_no_neighbor(puzzle.reef, puzzle.answer) {
    every raid in planned { raid.edge >= 1 }
  }

  if not are_apart(puzzle.answer) { return }
  prove every raid in planned { spares_neighbors_until_last(raid, puzzle, fish) } by {
    only_exit_can_be_a_home(raid, puzzle, fish)
  }

  if not share_no_neighbor(puzzle.reef, puzzle.answer) { return }
  prove every raid in planned { raid.edge >= 1 } by { first_step_is_owned(raid, puzzle, fish) }
}
