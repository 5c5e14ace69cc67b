// A small solved reef for the guide, with one clue of each kind.
import ../rings { Count }
import ../rules/clues { Clue, Patch }
import ../rules/grid { cell_at }
import ../rules/reef { Reef }
import ../rules/survey { Plot, survey }
import ../species { color_of }
import ./arrangement { arrange }
import ./garden_marks { draw_plot }
import ./print { Print }
import ./scene { draw_arrangement }
import ./scenery { draw_scenery }
import ./shapes { Pen }

const board = grid.cells(7, 3)
const coral = [cell_at(2, 0), cell_at(2, 1)]
const homes = [patch(0, 1, 0), patch(1, 4, 1), patch(2, 6, 1)]

pub const border = Clue.border(patch(0, 2, 2), patch(1, 3, 2))
const dispute = Clue.dispute(cell_at(5, 1), 1, 2)
pub const garden = Clue.garden(patch(0, 0, 2), 7)

fn patch(fish: Size, column: Int, row: Int) -> Patch { Patch { fish, cell: cell_at(column, row) } }

fn example_reef() -> Reef {
  Reef.of(board.filter(cell => not coral.has(cell))) else panic("its water is all joined")
}

pub fn draw_example(pen: Pen, print: Print) {
  reef = example_reef()
  plots = survey(reef, homes)
  draw_scenery(pen, board, reef, 3)
  for plot in plots { draw_plot(pen, plot, plots) }
  plan = arrange([border, dispute, garden], homes, [], plots.map(count_on), print)
  draw_arrangement(pen, plan, 0.0, F64.infinity())
}

fn count_on(plot: Plot) -> Count {
  color: Literal = if plot.tenure is :owned(fish) { color_of(fish) } else { "white" }
  Count { cell: plot.cell, steps: plot.steps, color }
}

expect clues.fits(example_reef(), [border, dispute, garden], homes.map(home => home.cell))
