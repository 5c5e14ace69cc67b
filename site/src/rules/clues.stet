// The three kinds of clue, and what each one means.
import json { Json }
import ./gardens { Fish, claimants, garden_size, owns }
import ./grid { Cell, touches }
import ./reef { Reef }

// A fish and a cell, such as one that it owns or one that it might live in.
pub data Patch { fish: Fish, cell: Cell }
pub Patch is Json

pub spec fn are_different_fish(patches: [Patch]) -> Bool {
  every later in 0..patches.size {
    every earlier in 0..later { patches[earlier].fish != patches[later].fish }
  }
}

pub type Clue =
  | border(near: Patch, far: Patch)
  | dispute(cell: Cell, first: Fish, second: Fish)
  | garden(patch: Patch, size: Size)

pub fn Clue.holds(self, reef: Reef, homes: [Cell]) -> Bool {
  // A border runs between two touching cells of water, which belong to the two fish that it names.
  claim if self is :border(near, far) {
    result
      == (near.fish != far.fish and touches(near.cell, far.cell) and every side in [near, far] {
        reef.water.has(side.cell) and owns(reef, homes, side.fish, side.cell)
      })
  }

  // The two fish, which are named in order, reach the cell together and before any other.
  claim if self is :dispute(cell, first, second) {
    result
      == (first < second < homes.size and every fish, home in homes {
        lag = reef.steps(home, cell) - reef.steps(homes[first], cell)
        if fish == first or fish == second { lag == 0 } else { lag > 0 }
      })
  }

  // The fish owns this cell, and exactly this many cells of water in all.
  claim if self is :garden(patch, size) {
    result
      == (owns(reef, homes, patch.fish, patch.cell)
        and size == reef.water.count(cell => owns(reef, homes, patch.fish, cell)))
  }

  match self {
    :border(near, far) => near.fish != far.fish
      and is_step(reef, near.cell, far.cell)
      and owns(reef, homes, near.fish, near.cell)
      and owns(reef, homes, far.fish, far.cell)
    :dispute(cell, first, second) => claimants(reef, homes, cell) == [first, second]
    :garden(patch, size) =>
      owns(reef, homes, patch.fish, patch.cell) and garden_size(reef, homes, patch.fish) == size
  }
}

fn is_step(reef: Reef, from: Cell, to: Cell) -> Bool {
  reef.water.has(from) and reef.water.has(to) and touches(from, to)
}

// The cells that a clue is drawn on.
pub fn Clue.cells(self) -> List<Cell> {
  match self {
    :border(near, far) => [near.cell, far.cell]
    :dispute(cell, _, _) => [cell]
    :garden(patch, _) => [patch.cell]
  }
}

// Whether these homes are all in open water, and contradict none of the clues.
pub fn fits(reef: Reef, clues: [Clue], homes: [Cell]) -> Bool {
  claim result
    == not ((any home in homes { not reef.water.has(home) })
      or any clue in clues { not clue.holds(reef, homes) })

  homes.all(home => reef.water.has(home)) and clues.all(clue => clue.holds(reef, homes))
}
