// What the player has marked on a reef.
import json { Json }
import ./breaches { is_breached }
import ./clues { Clue, Patch, are_different_fish, fits }
import ./gardens { Fish }
import ./grid { Cell }
import ./puzzle { Puzzle }
import ./reef { Reef }

pub data Notes { crossed: List<Patch> = [], placed: List<Patch> = [] }
pub Notes is Json

pub fn Notes.is_blank(self) -> Bool { @crossed.is_empty() and @placed.is_empty() }

// A fish leaves a home that's crossed out under it.
pub fn Notes.cross_out(edit self, patch: Patch) {
  claim every other: Patch {
    @crossed.has(other) == (other == patch or (old @crossed).has(other))
  }

  claim every other: Patch {
    @placed.has(other) == (other != patch and (old @placed).has(other))
  }

  if not @crossed.has(patch) { @crossed.push(patch) }
  @placed.retain(other => other != patch)
}

pub fn Notes.rub_out(edit self, patch: Patch) {
  claim every other: Patch {
    @crossed.has(other) == (other != patch and (old @crossed).has(other))
  }

  @crossed.retain(other => other != patch)
}

// Does nothing if a fish has already been placed in that cell.
pub fn Notes.place(edit self, patch: Patch) {
  if @placed.any(other => other.cell == patch.cell) { return }
  @lift(patch.fish)
  @placed.push(patch)
  @placed.sort_by(other => other.fish)
}

pub fn Notes.lift(edit self, fish: Fish) { @placed.retain(other => other.fish != fish) }

pub fn Notes.open_homes(self, reef: Reef, fish: Fish) -> List<Cell> {
  claim every cell: Cell {
    result.has(cell) == (reef.water.has(cell) and not @crossed.has(Patch { fish, cell }))
  }

  claim result.all_distinct(cell => cell)

  reef.water.filter(cell => not @crossed.has(Patch { fish, cell }))
}

// A fish is located where it was placed, or else in the only home that it has left.
pub fn Notes.home_of(self, reef: Reef, fish: Fish) -> Cell? {
  claim if result is some(home) { reef.water.has(home) }
  claim if any patch in @placed { patch.fish == fish and reef.water.has(patch.cell) } {
    result is some(cell) and @placed.has(Patch { fish, cell })
  } else {
    every cell: Cell { (result == cell) == (@open_homes(reef, fish) == [cell]) }
  }

  for patch in @placed {
    if patch.fish == fish and reef.water.has(patch.cell) { return patch.cell }
  }

  if @open_homes(reef, fish) is [only] { only } else { none }
}

pub fn Notes.located(self, puzzle: Puzzle) -> List<Patch> {
  claim every patch: Patch {
    result.has(patch)
      == (patch.fish < puzzle.fish_count() and @home_of(puzzle.reef, patch.fish) == patch.cell)
  }

  claim are_different_fish(result)
  claim (result.size == puzzle.fish_count())
    == every fish in 0..puzzle.fish_count() { @home_of(puzzle.reef, fish) is not none }

  var found = List<Patch>()
  for fish in 0..puzzle.fish_count() {
    if @home_of(puzzle.reef, fish) is some(cell) { found.push(Patch { fish, cell }) }
  }

  found
}

// Every fish's home, or none while any is still hidden.
pub fn Notes.homes(self, puzzle: Puzzle) -> List<Cell>? {
  claim (result is none)
    == any fish in 0..puzzle.fish_count() { @home_of(puzzle.reef, fish) is none }
  claim if result is some(homes) {
    homes.size == puzzle.fish_count()
      and every fish, home in homes { @home_of(puzzle.reef, fish) == home }
  }

  var found = List<Cell>()
  for fish in 0..puzzle.fish_count() { found.push(try @home_of(puzzle.reef, fish)) }
  found
}

// While a fish is hidden, a clue counts as broken only if the others break it already.
pub fn Notes.broken_clues(self, puzzle: Puzzle) -> List<Clue> {
  claim every clue: Clue {
    result.has(clue)
      == (puzzle.clues.has(clue) and match @homes(puzzle) {
        some(found) => not clue.holds(puzzle.reef, found)
        none => is_breached(puzzle.reef, @located(puzzle), clue)
      })
  }

  // No clue is blamed on fish that are all in their real homes, however few they are.
  claim if every home in @located(puzzle) { home.cell == puzzle.answer[home.fish] } {
    result.is_empty()
  }

  // A player whose fish are all somewhere has either won, or is shown a clue to look at again.
  claim if @homes(puzzle) is not none { result.is_empty() == @solves(puzzle) }

  if @homes(puzzle) is some(homes) {
    prove every fish, cell in homes { @located(puzzle).has(Patch { fish, cell }) }
    return puzzle.clues.filter(clue => not clue.holds(puzzle.reef, homes))
  }

  so_far = @located(puzzle)
  puzzle.clues.filter(clue => is_breached(puzzle.reef, so_far, clue))
}

// The player is judged by the clues, which comes to the same as having found the answer.
pub fn Notes.solves(self, puzzle: Puzzle) -> Bool {
  claim result == every fish, home in puzzle.answer { @home_of(puzzle.reef, fish) == home }

  @homes(puzzle) is some(homes) and fits(puzzle.reef, puzzle.clues, homes)
}
