// How the reef would be divided among just the fish that have been located so far.
import ./clues { Patch, are_different_fish }
import ./gardens { Fish, Tenure, tenure }
import ./grid { Cell }
import ./reef { Reef }

// `steps` is how far away the nearest fish is.
pub data Plot { cell: Cell, tenure: Tenure, steps: Int }

// The fish is located just the plot's number of steps from it.
spec fn arrives(reef: Reef, located: [Patch], fish: Fish, plot: Plot) -> Bool {
  any home in located {
    home.fish == fish and reef.steps(home.cell, plot.cell) == plot.steps
  }
}

// No fish needs fewer steps, and the plot names exactly those that need no more.
spec fn is_true_plot(reef: Reef, located: [Patch], plot: Plot) -> Bool {
  (every home in located { reef.steps(home.cell, plot.cell) >= plot.steps }) and match plot.tenure {
    :owned(owner) => every fish: Fish { (fish == owner) == arrives(reef, located, fish, plot) }
    :disputed(tied) => tied.size >= 2
      and tied[0] != tied[1]
      and every fish: Fish { tied.has(fish) == arrives(reef, located, fish, plot) }
  }
}

pub fn survey(reef: Reef, located: [Patch]) -> List<Plot> {
  claim result.size == if located.is_empty() { 0 } else { reef.water.size }
  claim every at, plot in result { plot.cell == reef.water[at] }
  claim if are_different_fish(located) {
    every plot in result { is_true_plot(reef, located, plot) }
  }

  if located.is_empty() { return [] }
  reef.water.map(cell => plot_of(reef, located, cell))
}

fn plot_of(reef: Reef, located: [Patch], cell: Cell) -> Plot {
  claim result.cell == cell
  claim if are_different_fish(located) { is_true_plot(reef, located, result) }

  homes = located.map(patch => patch.cell)
  steps = homes.map(home => reef.steps(home, cell)).min() else panic("a fish is located")
  prove every home in homes { reef.steps(home, cell) >= steps }
  prove any home in homes { reef.steps(home, cell) == steps }
  prove every at, home in located {
    gardens.is_nearest(reef, homes, at, cell) == (reef.steps(home.cell, cell) == steps)
  }

  Plot { cell, tenure: among(located, tenure(reef, homes, cell)), steps }
}

// Turns positions in `located` back into fish.
fn among(located: [Patch], by_position: Tenure) -> Tenure {
  match by_position {
    :owned(position) => :owned(located[position].fish)
    :disputed(tied) => :disputed(tied.map(position => located[position].fish))
  }
}
