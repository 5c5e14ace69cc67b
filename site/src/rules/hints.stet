// A hint takes the next step from the player's own crosses. The answer is only used to mend one
// that's on a real home, and the homes that a hint crosses out come from the clues.
import ./clues { Patch, fits }
import ./deduction {
  Deduction, deductions, is_about, is_dead_end, is_explained, is_progress, is_sound,
}
import ./demands { Need, are_open }
import ./gardens { Fish }
import ./grid { Cell }
import ./notes { Notes }
import ./puzzle { Puzzle }

part proofs/hints

pub type Hint =
  // `open` has the homes that each fish had left when the deduction was made.
  | ruled_out(deduction: Deduction, open: List<List<Cell>>)
  // The fish's real home had been crossed out, so its crosses on one ring were rubbed out.
  | reopened(fish: Fish, center: Cell, steps: Int)
  // The fish had been placed in a home that's rightly crossed out.
  | lifted(fish: Fish)

pub fn Hint.fish(self) -> Fish {
  match self {
    :ruled_out(step, _) => step.demand.fish
    :reopened(fish, _, _) | :lifted(fish) => fish
  }
}

// Wherever the other fish go, putting this one here contradicts one of the puzzle's clues.
spec fn contradicts_a_clue(puzzle: Puzzle, patch: Patch) -> Bool {
  every homes: List<Cell> {
    if homes.size == puzzle.fish_count() and homes.get(patch.fish) == patch.cell {
      not fits(puzzle.reef, puzzle.clues, homes)
    }
  }
}

// Each fish has every home that the player has left it. Where one is placed is only a guess.
spec fn is_read_from(marks: Notes, puzzle: Puzzle, left: [List<Cell>]) -> Bool {
  every fish, homes in left { homes == marks.open_homes(puzzle.reef, fish) }
}

spec fn adds_crosses_of(step: Deduction, before: Notes, after: Notes) -> Bool {
  every patch: Patch {
    is_struck = patch.fish == step.demand.fish and step.ruled_out.has(patch.cell)
    after.crossed.has(patch) == (before.crossed.has(patch) or is_struck)
  }
}

spec fn rubs_out(fish: Fish, cells: [Cell], before: Notes, after: Notes) -> Bool {
  every patch: Patch {
    is_cleared = patch.fish == fish and cells.has(patch.cell)
    after.crossed.has(patch) == (before.crossed.has(patch) and not is_cleared)
  }
}

spec fn only_lifts_misplaced(puzzle: Puzzle, before: Notes, after: Notes) -> Bool {
  (every patch in after.placed { before.placed.has(patch) }) and every patch in before.placed {
    after.placed.has(patch) or any wrong in before.placed {
      wrong.fish == patch.fish and puzzle.answer.get(wrong.fish) != wrong.cell
    }
  }
}

// Makes one hint's changes to the notes, and returns the reason for them.
pub fn give_hint(puzzle: Puzzle, edit marks: Notes) -> Hint? {
  claim every patch in marks.crossed {
    (old marks.crossed).has(patch) or contradicts_a_clue(puzzle, patch)
  }

  claim if result is some(given) { given.fish() < puzzle.fish_count() }

  // The clue that a hint blames is on the reef, and is enough to rule those homes out.
  claim if result is some(:ruled_out(step, left)) {
    puzzle.clues.has(step.clue)
      and are_open(left, puzzle.answer)
      and is_sound(step, puzzle.reef, left)
      and is_explained(step, puzzle.reef, left)
  }

  // It argues from the player's own marks, and crosses out just what that argument rules out.
  claim if result is some(:ruled_out(step, left)) {
    is_read_from(old marks, puzzle, left)
      and is_progress(step, left)
      and adds_crosses_of(step, old marks, marks)
  } else {
    every patch in marks.crossed { (old marks.crossed).has(patch) }
  }

  // It never places a fish, and only takes back one that was placed away from its home.
  claim only_lifts_misplaced(puzzle, old marks, marks)

  // If it says that a real home was crossed out, that's so, and it clears just the home's ring.
  claim if result is some(:reopened(fish, center, steps)) {
    puzzle.answer.get(fish) is some(home)
      and (old marks.crossed).has(Patch { fish, cell: home })
      and puzzle.reef.ring(center, steps).has(home)
      and rubs_out(fish, puzzle.reef.ring(center, steps), old marks, marks)
  }

  // If it says that a fish was on a cross that's right, that's so, and the fish has been lifted.
  claim if result is some(:lifted(fish)) {
    marks.crossed == old marks.crossed
      and (every patch in marks.placed { patch.fish != fish })
      and any patch in old marks.placed {
        patch.fish == fish and marks.crossed.has(patch) and puzzle.answer.get(fish) != patch.cell
      }
  }

  // There's always a hint until the reef is solved, whatever the player has marked.
  claim if result is none { marks == old marks }
  claim if not puzzle.clues.is_empty() { (result is none) == (old marks).solves(puzzle) }
  claim never panics
  claim terminates

  if marks.solves(puzzle) { return none }
  open = List.filled_by(puzzle.fish_count(), fish => marks.open_homes(puzzle.reef, fish))
  for fish, home in puzzle.answer {
    if not open[fish].has(home) { return reopen_ring(puzzle, edit marks, fish) }
  }

  if marks.placed.first_where(patch => is_stray(puzzle, marks, patch)) is some(stray) {
    marks.lift(stray.fish)
    return :lifted(stray.fish)
  }

  prove if is_dead_end(puzzle.reef, puzzle.clues, open) { marks.solves(puzzle) } by {
    dead_end_is_solved(puzzle, marks, open)
  }

  prove every clue in puzzle.clues { is_about(clue, open.size) } by {
    demands.demands_follow(clue, puzzle.reef, puzzle.answer)
  }

  easiest = try deductions(puzzle.reef, puzzle.clues, open).min_by(step => rank(step, marks))
  follow(easiest, puzzle, open, edit marks)
  :ruled_out(easiest, open)
}

// Saved marks can name a fish that this reef doesn't have.
fn is_stray(puzzle: Puzzle, marks: Notes, placed: Patch) -> Bool {
  placed.fish < puzzle.fish_count() and marks.crossed.has(placed)
}

// The player is least likely to want help with a fish that they've placed.
fn rank(step: Deduction, marks: Notes) -> (Bool, Int, Int) {
  is_placed = marks.placed.any(patch => patch.fish == step.demand.fish)
  (is_placed, effort(step.demand.need), -step.ruled_out.size)
}

table effort(need: Need) -> Int {
  :own_side(_)                                 => 0
  :level_with(_) or :ahead_of(_) or :behind(_) => 1
  :at_most(_) or :at_least(_)                  => 2
}

fn follow(step: Deduction, puzzle: Puzzle, open: [List<Cell>], edit marks: Notes) {
  proved require puzzle.clues.has(step.clue) and is_sound(step, puzzle.reef, open)
  proved require are_open(open, puzzle.answer)
  claim every patch in marks.crossed {
    (old marks.crossed).has(patch) or contradicts_a_clue(puzzle, patch)
  }

  claim adds_crosses_of(step, old marks, marks)
  claim only_lifts_misplaced(puzzle, old marks, marks)

  // A sound step spares the answer, and no other placing fits the clues.
  prove not step.ruled_out.has(puzzle.answer[step.demand.fish])
  for cell in step.ruled_out { marks.cross_out(Patch { fish: step.demand.fish, cell }) }
}

// Rubbing out just the wrong cross would give the home away. So this clears the widest ring around
// a clue that passes through it.
fn reopen_ring(puzzle: Puzzle, edit marks: Notes, fish: Fish) -> Hint? {
  require fish < puzzle.fish_count()
  claim every patch in marks.crossed { (old marks.crossed).has(patch) }
  claim marks.placed == old marks.placed
  claim if result is none { puzzle.clues.is_empty() }
  claim if result is some(:reopened(_, middle, radius)) {
    rubs_out(fish, puzzle.reef.ring(middle, radius), old marks, marks)
  }

  home = puzzle.answer[fish]
  centers = puzzle.clues.flat_map(clue => clue.cells())
  center = try centers.max_by(cell => puzzle.reef.ring(cell, puzzle.reef.steps(home, cell)).size)
  steps = puzzle.reef.steps(home, center)
  for cell in puzzle.reef.ring(center, steps) { marks.rub_out(Patch { fish, cell }) }
  :reopened(fish, center, steps)
}
