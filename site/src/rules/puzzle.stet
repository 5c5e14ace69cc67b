import ./clues { Clue, fits }
import ./deduction
import ./grid { Cell }
import ./reef { Reef }

pub type Puzzle {
  pub readonly reef: Reef,
  pub readonly clues: List<Clue>,
  pub readonly answer: List<Cell>,
}
  // Exactly one way of placing the fish fits the clues.
  claim fits(@reef, @clues, @answer)
  claim every homes: List<Cell> {
    if homes.size == @answer.size and fits(@reef, @clues, homes) { homes == @answer }
  }
  // Deductions never run out while a fish has any other home left.
  claim every open: List<List<Cell>> {
    if open.size == @answer.size and deduction.is_dead_end(@reef, @clues, open) {
      every fish, homes in open {
        every home in homes { home == @answer[fish] }
      }
    }
  }

// Returns none unless the clues lead to an answer one deduction at a time, without any guessing.
pub fn Puzzle.of(reef: Reef, clues: [Clue], fish_count: Size) -> Puzzle? {
  claim if result is some(made) {
    made.reef == reef and made.clues == clues and made.answer.size == fish_count
  }

  open = deduction.narrow(reef, clues, fish_count)
  if open.any(homes => homes.size != 1) { return none }
  answer = open.map(homes => homes[0])
  if fits(reef, clues, answer) { Puzzle { reef, clues, answer } } else { none }
}

pub fn Puzzle.fish_count(self) -> Size { @answer.size }
