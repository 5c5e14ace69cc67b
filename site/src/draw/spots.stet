// Where a clue's letters go, and where the marks that are painted later go so as not to hide them.
import math { pi }
import ../rules/clues { Clue, Patch }
import ../rules/gardens { Fish }
import ../rules/grid { Cell }
import ../species { initial_of }
import ./layout { Label, Point, center_of, polar }

pub data Spot { center: Point, radius: F64 }

pub fn middle_of(clue: Clue) -> Point {
  cells = clue.cells()
  center_of(cells[0]).toward(center_of(cells[cells.size - 1]), 0.5)
}

pub fn labels_of(clue: Clue) -> List<Label> {
  middle = middle_of(clue)
  match clue {
    :border(near, far) => [near, far].map(side => {
      initial(side.fish, middle + polar((center_of(side.cell) - middle).angle(), 11.5), 14.0)
    })
    :dispute(_, first, second) => [
      initial(first, middle - Point { x: 13.5 }, 14.0),
      initial(second, middle + Point { x: 13.5 }, 14.0),
    ]
    :garden(patch, size) => [
      initial(patch.fish, middle - Point { y: 11.0 }, 12.0),
      Label { text: "{size}", center: middle + Point { y: 6.0 }, size: 21.0 },
    ]
  }
}

fn initial(fish: Fish, center: Point, size: F64) -> Label {
  Label { text: initial_of(fish), center, size }
}

// How far the spot and its outline reach into the labels, in all.
fn Spot.overlap(self, labels: [Label]) -> F64 {
  labels.sum(label => {
    gap = Point {
      x: max(0.0, (@center.x - label.center.x).abs() - 0.36 * label.size * F64(label.text.size)),
      y: max(0.0, (@center.y - label.center.y).abs() - 0.36 * label.size),
    }

    max(0.0, @radius + 1.0 - gap.length())
  })
}

// The turns away from a mark's usual direction that are tried, in twelfths of a circle.
const detours = [0.0, 1.0, -1.0, 2.0, -2.0, 3.0, -3.0, 4.0, -4.0, 5.0, -5.0, 6.0]

// A tick or a cross goes to the upper right of its clue, if there's room.
pub fn verdict_spot(clue: Clue, labels: [Label]) -> Spot {
  choices = detours.map(turn => Spot {
    center: middle_of(clue) + polar((turn - 1.5) * pi / 6.0, 28.3),
    radius: 10.5,
  })

  choices.min_by(spot => spot.overlap(labels)) else panic("there are twelve choices")
}

// The cells that have something drawn in their middle.
pub fn covered_cells(shown: [Clue], located: [Patch]) -> List<Cell> {
  tokens = shown.filter(clue => clue is not :border(_, _))
  tokens.flat_map(clue => clue.cells()) + located.map(home => home.cell)
}

// A cell's numbers sit side by side in its middle. If that's covered, they go to its rim, at the
// bottom if there's room.
pub fn count_spots(cell: Cell, how_many: Size, is_covered: Bool, labels: [Label]) -> List<Spot> {
  if not is_covered { return row_of(how_many, center_of(cell), 0.0) }
  choices = detours.map(turn => {
    slope = turn * pi / 6.0
    row_of(how_many, center_of(cell) + polar(slope + pi / 2.0, 31.0), slope)
  })

  choices.min_by(row => row.sum(spot => spot.overlap(labels)))
    else panic("there are twelve choices")
}

fn row_of(how_many: Size, middle: Point, slope: F64) -> List<Spot> {
  radius = if how_many == 1 { 14.0 } else { 11.0 }
  List.filled_by(how_many, index => Spot {
    center: middle + polar(slope, F64(2 * index + 1 - how_many) * radius),
    radius,
  })
}
