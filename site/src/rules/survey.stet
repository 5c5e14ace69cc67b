// How the reef would be divided among just the fish that have been located so far.
import ./clues { Patch }
import ./gardens { Tenure, tenure }
import ./grid { Cell }
import ./reef { Reef }

// `steps` is how far away the nearest fish is.
pub data Plot { cell: Cell, tenure: Tenure, steps: Int }

pub fn survey(reef: Reef, located: [Patch]) -> List<Plot> {
  homes = located.map(patch => patch.cell)
  reef.water.filter_map(cell => {
    steps = try homes.map(home => reef.steps(home, cell)).min()
    Plot { cell, tenure: among(located, tenure(reef, homes, cell)), steps }
  })
}

// Turns positions in `located` back into fish.
fn among(located: [Patch], by_position: Tenure) -> Tenure {
  match by_position {
    :owned(position) => :owned(located[position].fish)
    :disputed(tied) => :disputed(tied.map(position => located[position].fish))
  }
}
