// A clue's shape, and where its letters go.
import ../rules/clues { Clue }
import ../rules/gardens { Fish }
import ../rules/grid { Cell }
import ../species { initial_of }
import ./layout { Label, Point, center_of, polar }
import ./spots { Spot }

// A clue as it's drawn.
pub data Token { clue: Clue, center: Point }

// It's in the middle of its cell or its edge.
pub fn Token.of(clue: Clue) -> Token {
  cells = clue.cells()
  Token { clue, center: center_of(cells[0]).toward(center_of(cells[cells.size - 1]), 0.5) }
}

// This leaves out the ends of a border's fence.
pub fn Token.body(self) -> List<Spot> {
  match @clue {
    :border(near, far) =>
      [near, far].map(side => Spot { center: @toward(side.cell, 11.0), radius: 12.0 })
    :dispute(_, _, _) => [Spot { center: @center, radius: 23.0 }]
    :garden(_, _) => [Spot { center: @center, radius: 9.0, core: Point { x: 11.0, y: 12.0 } }]
  }
}

pub fn Token.labels(self) -> List<Label> {
  match @clue {
    :border(near, far) =>
      [near, far].map(side => initial(side.fish, @toward(side.cell, 11.5), 14.0))
    :dispute(_, first, second) => [
      initial(first, @center - Point { x: 13.5 }, 14.0),
      initial(second, @center + Point { x: 13.5 }, 14.0),
    ]
    :garden(patch, size) => [
      initial(patch.fish, @center - Point { y: 11.0 }, 12.0),
      Label { text: "{size}", center: @center + Point { y: 6.0 }, size: 21.0 },
    ]
  }
}

fn Token.toward(self, cell: Cell, length: F64) -> Point {
  @center + polar((center_of(cell) - @center).angle(), length)
}

fn initial(fish: Fish, center: Point, size: F64) -> Label {
  Label { text: initial_of(fish), center, size }
}
