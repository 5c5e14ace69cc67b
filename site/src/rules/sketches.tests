// Helpers that let a test draw a reef and name its cells.
import ./clues { Clue, Patch }
import ./deduction { Deduction }
import ./demands { Demand, Need }
import ./grid { Cell }
import ./hints { Hint }
import ./puzzle { Puzzle }
import ./reef { Reef }

pub fn at(name: Str) -> Cell {
  grid.cells(grid.max_columns, grid.max_rows).first_where(cell => grid.name_of(cell) == name)
    else panic("there's no such cell")
}

pub fn cells(names: Str) -> List<Cell> { names.words().list().map(name => at(name)) }

pub fn names(found: [Cell]) -> Text { found.map(cell => grid.name_of(cell)).join(" ") }

// In a sketch, "." is open water and "#" is coral.
pub fn water_of(sketch: Str) -> List<Cell> {
  var water = List<Cell>()
  for row, line in sketch.lines() {
    for column, mark in line.words().list() {
      if mark == "." { water.push(grid.cell_at(column, row)) }
    }
  }

  water
}

pub fn reef_of(sketch: Str) -> Reef { Reef.of(water_of(sketch)) else panic("the water is split") }

// Seven cells in a line, from A1 to A7.
pub fn channel() -> Reef { reef_of(". . . . . . .") }

// The only way between the top and the bottom is by B4.
pub fn horseshoe() -> Reef {
  reef_of("""
    . . . .
     # # # .
    . . . .
    """)
}

pub fn patch(fish: Size, name: Str) -> Patch { Patch { fish, cell: at(name) } }

// Two borders in the channel, whose answer is A1, A4 and A7.
pub fn three_in_a_row() -> Puzzle {
  left = Clue.border(patch(0, "A2"), patch(1, "A3"))
  right = Clue.border(patch(1, "A5"), patch(2, "A6"))
  Puzzle.of(channel(), [left, right], 3) else panic("these clues have one answer")
}

// A hint about fish 0 in the channel, which is in A1 to A3 while fish 1 is in A5 or A7.
pub fn hint_about(cell: Str, need: Need, ruled_out: Str) -> Hint {
  demand = Demand { fish: 0, cell: at(cell), need }
  step = Deduction { clue: :garden(patch(0, cell), 3), demand, ruled_out: cells(ruled_out) }
  :ruled_out(step, [cells("A1 A2 A3"), cells("A5 A7")])
}
