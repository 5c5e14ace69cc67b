// The distance rings that show a measurement or the reason for a hint, with all that comes and goes
// with them. draw/ring_marks.stet paints them.
import ./rules/clues { Clue, Patch }
import ./rules/deduction { Deduction }
import ./rules/demands { largest_garden, smallest_garden }
import ./rules/grid { Cell }
import ./rules/hints { Hint }
import ./rules/reef { Reef }
import ./species { color_of }

// A number that's shown on a cell.
pub data Count { cell: Cell, steps: Int, color: Literal }

pub data Rings {
  // They spread out from here.
  center: Cell,
  color: Literal,
  counts: List<Count> = [],
  clue: Clue? = none,
  // The homes that have just been ruled out.
  struck: List<Cell> = [],
  // The cells of a garden that's being counted.
  shaded: List<Cell> = [],
}

const plain_color: Literal = "#c9fbf1"

pub fn measuring(reef: Reef, center: Cell) -> Rings {
  claim result.center == center and result.counts.size == reef.water.size
  claim every at, count in result.counts {
    count.cell == reef.water[at] and count.steps == reef.steps(count.cell, center)
  }

  Rings { center, color: plain_color, counts: counts_to(reef, center, reef.water, plain_color) }
}

// Each cell of water gets its steps to each side of a border, in the color of that side's fish.
pub fn measuring_sides(reef: Reef, center: Cell, near: Patch, far: Patch) -> Rings {
  claim result.center == center and result.clue == Clue.border(near, far)
  claim result.counts.size == 2 * reef.water.size
  claim every at, cell in reef.water {
    result.counts[at]
        == Count { cell, steps: reef.steps(cell, near.cell), color: color_of(near.fish) }
      and result.counts[reef.water.size + at]
        == Count { cell, steps: reef.steps(cell, far.cell), color: color_of(far.fish) }
  }

  counts = counts_to(reef, near.cell, reef.water, color_of(near.fish))
    + counts_to(reef, far.cell, reef.water, color_of(far.fish))
  Rings { center, color: plain_color, counts, clue: Clue.border(near, far) }
}

pub fn illustrating(reef: Reef, hint: Hint) -> Rings? {
  claim if hint is :ruled_out(reason, _) {
    result is some(shown) and shown.clue == reason.clue and shown.struck == reason.ruled_out
  }

  color = color_of(hint.fish())
  match hint {
    :ruled_out(step, open) => ruling_out(reef, step, open)
    :reopened(_, center, steps) => Rings {
      center,
      color,
      counts: counts_to(reef, center, reef.ring(center, steps), color),
    }
    :lifted(_) => none
  }
}

fn ruling_out(reef: Reef, step: Deduction, open: [List<Cell>]) -> Rings {
  (fish, cell, example) = (step.demand.fish, step.demand.cell, step.ruled_out[0])
  base = Rings { center: cell, color: color_of(fish), clue: step.clue, struck: step.ruled_out }
  own = swims_to(reef, open, Patch { fish, cell })
  match step.demand.need {
    :own_side(across) => Rings {
      ..base,
      counts: own + counts_to(reef, across.cell, step.ruled_out, color_of(across.fish)),
    }
    :level_with(rival) => Rings { ..base, counts: own + swims_to(reef, open, rival) }
    :ahead_of(rival) | :behind(rival) => Rings {
      ..base,
      counts: own + swims_to(reef, open, Patch { fish: rival, cell }),
    }
    :at_most(_) => Rings {
      ..base,
      center: example,
      shaded: smallest_garden(reef, open, fish, example),
    }
    :at_least(_) => Rings {
      ..base,
      center: example,
      shaded: largest_garden(reef, open, fish, example),
    }
  }
}

// The steps to a patch's cell from each home that its fish has left.
fn swims_to(reef: Reef, open: [List<Cell>], goal: Patch) -> List<Count> {
  counts_to(reef, goal.cell, open[goal.fish], color_of(goal.fish))
}

fn counts_to(reef: Reef, center: Cell, cells: [Cell], color: Literal) -> List<Count> {
  cells.map(cell => Count { cell, steps: reef.steps(cell, center), color })
}
