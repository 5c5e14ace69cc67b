// A fish's remaining homes, by their steps from a cell. Nothing here is given the puzzle, so
// nothing can depend on where the fish really live.
import ./clues { Patch }
import ./gardens { Fish }
import ./grid { Cell }
import ./notes { Notes }
import ./reef { Reef }

// The steps from `origin` to each home that a fish has left.
pub fn distances_left(reef: Reef, marks: Notes, fish: Fish, origin: Cell) -> List<Int> {
  claim every steps: Int {
    result.has(steps) == any cell in reef.water {
      reef.steps(cell, origin) == steps and not marks.crossed.has(Patch { fish, cell })
    }
  }

  marks.open_homes(reef, fish).map(home => reef.steps(home, origin))
}
