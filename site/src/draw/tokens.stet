// A clue's shape, and where its letters go.
import math { pi }
import ../rules/clues { Clue }
import ../rules/gardens { Fish }
import ../rules/grid { Cell }
import ../species { initial_of }
import ./layout { Label, Point, center_of, polar }
import ./print { Print }
import ./spots { Obstacle, Spot, shapes, writing }

// From the middle of a border to each round end of its fence, and how thick that is.
pub const fence_reach = 21.0
pub const fence_radius = 8.0

// A clue as it's drawn.
pub data Token { clue: Clue, center: Point, print: Print }

// It's in the middle of its cell or its edge.
pub fn Token.of(clue: Clue, print: Print) -> Token {
  cells = clue.cells()
  Token { clue, center: center_of(cells[0]).toward(center_of(cells[cells.size - 1]), 0.5), print }
}

// For a border, it's the two tabs without the ends of the fence.
pub fn Token.body(self) -> List<Spot> {
  match @clue {
    :border(near, far) => [near, far].map(side => Spot {
      center: @toward(side.cell, @print.between(11.0, 13.0)),
      radius: @print.between(12.0, 15.0),
    })
    :dispute(_, _, _) => [@rounded(@print.between(23.0, 20.0), @print.between(0.0, 11.0), 0.0)]
    :garden(_, _) => [@rounded(9.0, @print.between(11.0, 9.5), @print.between(12.0, 16.0))]
  }
}

// What other marks have to keep clear of.
pub fn Token.obstacles(self) -> List<Obstacle> { shapes(@body()) + writing(@labels()) }

// A border's edge includes the ends of its fence.
pub fn Token.gap(self, mark: Spot) -> F64 {
  var parts = @body()
  if @clue is :border(_, _) {
    along = polar((parts[0].center - @center).angle() + pi / 2.0, fence_reach)
    parts += [@center + along, @center - along].map(center => Spot { center, radius: fence_radius })
  }

  parts.map(part => part.gap(mark)).min() else panic("a clue has a body")
}

pub fn Token.labels(self) -> List<Label> {
  match @clue {
    :border(near, far) => [near, far].map(side => {
      @initial(side.fish, @toward(side.cell, @print.between(11.5, 13.5)), 14.0)
    })
    :dispute(_, first, second) => {
      aside = Point { x: @print.between(13.5, 17.5) }
      [@initial(first, @center - aside, 14.0), @initial(second, @center + aside, 14.0)]
    }
    :garden(patch, size) => {
      center = @center + Point { y: @print.between(6.0, 11.5) }
      [
        @initial(patch.fish, @center - Point { y: 11.0 }, 12.0),
        Label { text: "{size}", center, size: @print.type_size(21.0) },
      ]
    }
  }
}

fn Token.rounded(self, radius: F64, x: F64, y: F64) -> Spot {
  Spot { center: @center, radius, core: Point { x, y } }
}

fn Token.toward(self, cell: Cell, length: F64) -> Point {
  @center + polar((center_of(cell) - @center).angle(), length)
}

fn Token.initial(self, fish: Fish, center: Point, fine_size: F64) -> Label {
  Label { text: initial_of(fish), center, size: @print.type_size(fine_size) }
}
