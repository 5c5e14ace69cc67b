// A measurement that's showing, which is from one cell or from both sides of a border.
import ./rules/clues { Clue, Patch }
import ./rules/grid { Cell }

pub type Measurement {
  pub readonly center: Cell,
  // The borders that the center is a cell of.
  pub readonly borders: List<Clue>,
  // Which of them is showing, counting from 1. It's 0 for the plain measurement.
  turn: Int = 0,
}
  claim 0 <= @turn <= @borders.size

pub fn Measurement.new(clues: [Clue], center: Cell) -> Measurement {
  claim result.center == center and result.border() is none
  claim result.borders
    == clues.filter(it => it is :border(near, far) and (near.cell == center or far.cell == center))

  borders = clues.filter(clue => clue is :border(_, _) and clue.cells().has(center))
  Measurement { center, borders }
}

pub fn Measurement.border(self) -> Clue? {
  if @turn == 0 { none } else { @borders[@turn - 1] }
}

// The two sides of the border that's showing. A plain measurement has none.
pub fn Measurement.sides(self) -> List<Patch> {
  if @border() is some(:border(near, far)) { [near, far] } else { [] }
}

// The cells that steps are counted from.
pub fn Measurement.origins(self) -> List<Cell> { @border()?.cells() else [@center] }

// Goes on to the next border, and after the last one to the plain measurement.
pub fn Measurement.next_border(edit self) {
  claim @center == old @center and @borders == old @borders
  claim @border() == @borders.get(old @turn)

  @turn = if @turn < @borders.size { @turn + 1 } else { 0 }
}
