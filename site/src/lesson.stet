// What's laid over the reef to show a measurement.
import ./rules/grid { Cell }
import ./rules/reef { Reef }

// A number that's shown on a cell.
pub data Count { cell: Cell, steps: Int, color: Literal }

// Distance rings spread out from `center`.
pub data Lesson { center: Cell, color: Literal, counts: List<Count> }

pub fn measuring(reef: Reef, center: Cell) -> Lesson {
  color: Literal = "#c9fbf1"
  Lesson { center, color, counts: counts_to(reef, center, reef.water, color) }
}

fn counts_to(reef: Reef, center: Cell, cells: [Cell], color: Literal) -> List<Count> {
  cells.map(cell => Count { cell, steps: reef.steps(cell, center), color })
}
