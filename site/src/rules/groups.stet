// A fish's remaining homes, by their steps from a cell. Nothing here is given the puzzle, so
// nothing can depend on where the fish really live.
import ./clues { Patch }
import ./gardens { Fish }
import ./grid { Cell }
import ./notes { Notes }
import ./reef { Reef }

// The steps from `origin` to each home that a fish has left.
pub fn distances_left(reef: Reef, marks: Notes, fish: Fish, origin: Cell) -> List<Int> {
  claim every steps: Int {
    result.has(steps) == any cell in reef.water {
      reef.steps(cell, origin) == steps and not marks.crossed.has(Patch { fish, cell })
    }
  }

  marks.open_homes(reef, fish).map(home => reef.steps(home, origin))
}

pub type Group =
  | exactly(steps: Int, origin: Cell)
  | or_fewer(steps: Int, origin: Cell)
  | or_more(steps: Int, origin: Cell)
  | nearer(side: Cell, other: Cell)
  | equally_far(side: Cell, other: Cell)

// This is for the claims alone, so that they share no slip with `Group.homes`.
spec fn is_in(group: Group, reef: Reef, cell: Cell) -> Bool {
  match group {
    :exactly(steps, origin) => reef.ring(origin, steps).has(cell)
    :or_fewer(steps, origin) => not (reef.steps(cell, origin) > steps)
    :or_more(steps, origin) => not (reef.steps(cell, origin) < steps)
    :nearer(side, other) => reef.steps(cell, other) - reef.steps(cell, side) >= 1
    :equally_far(side, other) => reef.steps(cell, other) - reef.steps(cell, side) == 0
  }
}

// The homes that a fish has left in this group.
pub fn Group.homes(self, reef: Reef, marks: Notes, fish: Fish) -> List<Cell> {
  claim every cell: Cell {
    result.has(cell)
      == (reef.water.has(cell)
        and not marks.crossed.has(Patch { fish, cell })
        and is_in(self, reef, cell))
  }

  claim result.all_distinct(cell => cell)

  marks.open_homes(reef, fish).filter(home => match self {
    :exactly(steps, origin) => reef.steps(home, origin) == steps
    :or_fewer(steps, origin) => reef.steps(home, origin) <= steps
    :or_more(steps, origin) => reef.steps(home, origin) >= steps
    :nearer(side, other) => reef.steps(home, side) < reef.steps(home, other)
    :equally_far(side, other) => reef.steps(home, side) == reef.steps(home, other)
  })
}

pub fn Group.cross_out(self, reef: Reef, edit marks: Notes, fish: Fish) {
  // It crosses out just the homes that it had beforehand, and the fish leaves if it's in one.
  spec shown = @homes(reef, old marks, fish)
  claim every patch: Patch {
    is_struck = patch.fish == fish and shown.has(patch.cell)
    marks.crossed.has(patch) == ((old marks.crossed).has(patch) or is_struck)
      and marks.placed.has(patch) == ((old marks.placed).has(patch) and not is_struck)
  }

  // No work on another fish is lost, and an empty group leaves nothing to undo.
  claim every patch: Patch {
    if patch.fish != fish {
      marks.crossed.has(patch) == (old marks.crossed).has(patch)
        and marks.placed.has(patch) == (old marks.placed).has(patch)
    }
  }

  claim if shown.is_empty() { marks == old marks }

  for cell in @homes(reef, marks, fish) { marks.cross_out(Patch { fish, cell }) }
}

// Each home is in just one of a border's three groups, so crossing out the other two spares it.
pub proof fn sides_share_out_homes(reef: Reef, marks: Notes, home: Patch, near: Cell, far: Cell) {
  require marks.open_homes(reef, home.fish).has(home.cell)

  spec groups = [Group.nearer(near, far), Group.nearer(far, near), Group.equally_far(near, far)]
  claim groups.count(it => it.homes(reef, marks, home.fish).has(home.cell)) == 1
}
