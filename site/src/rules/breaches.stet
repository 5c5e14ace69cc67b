// Which clues are broken already, while some fish are still hidden. A hidden fish can take cells
// from the others, but can never give them one. Nothing here is given the answer.
import ./clues { Clue, Patch, are_different_fish }
import ./gardens { Fish }
import ./grid { Cell }
import ./reef { Reef }

spec fn is_located(located: [Patch], fish: Fish) -> Bool {
  any home in located { home.fish == fish }
}

// Another located fish is at least as near to the cell as this one.
spec fn is_lost(reef: Reef, located: [Patch], fish: Fish, cell: Cell) -> Bool {
  any home in located {
    home.fish == fish and any rival in located {
      rival.fish != fish and reef.steps(rival.cell, cell) <= reef.steps(home.cell, cell)
    }
  }
}

// These homes leave each located fish where it is, and put the hidden ones anywhere.
spec fn completes(homes: [Cell], located: [Patch]) -> Bool {
  every home in located { home.fish < homes.size and homes[home.fish] == home.cell }
}

// A clue isn't judged until every fish that it names is located.
pub fn is_breached(reef: Reef, located: [Patch], clue: Clue) -> Bool {
  // Either side of a border has been lost.
  claim if are_different_fish(located) and clue is :border(near, far) {
    result
      == (is_located(located, near.fish)
        and is_located(located, far.fish)
        and (is_lost(reef, located, near.fish, near.cell)
          or is_lost(reef, located, far.fish, far.cell)))
  }

  // A dispute's fish don't tie, or a third is as near.
  claim if are_different_fish(located) and clue is :dispute(cell, first, second) {
    result == any one in located {
      one.fish == first and is_located(located, second) and any other in located {
        lag = reef.steps(other.cell, cell) - reef.steps(one.cell, cell)
        if other.fish == first or other.fish == second { lag != 0 } else { lag <= 0 }
      }
    }
  }

  // A garden has lost the clue's cell, or has too few left.
  claim if are_different_fish(located) and clue is :garden(patch, size) {
    result
      == (is_located(located, patch.fish)
        and (is_lost(reef, located, patch.fish, patch.cell)
          or reef.water.count(cell => not is_lost(reef, located, patch.fish, cell)) < size))
  }

  // The player is never blamed for a clue that the hidden fish could still put right.
  claim every homes: List<Cell> {
    if completes(homes, located) and clue.holds(reef, homes) { not result }
  }

  match clue {
    :border(near, far) => {
      near_home = find_home(located, near.fish) else return false
      far_home = find_home(located, far.fish) else return false
      not (leads(reef, located, near_home, near.cell) and leads(reef, located, far_home, far.cell))
    }
    :dispute(cell, first, second) => {
      first_home = find_home(located, first) else return false
      second_home = find_home(located, second) else return false
      not tie(reef, located, first_home, second_home, cell)
    }
    :garden(patch, size) => {
      home = find_home(located, patch.fish) else return false

      // A garden that's too large may yet lose its extra cells.
      not leads(reef, located, home, patch.cell)
        or reef.water.count(cell => leads(reef, located, home, cell)) < size
    }
  }
}

fn find_home(located: [Patch], fish: Fish) -> Patch? { located.first_where(it => it.fish == fish) }

// From its home, this fish reaches the cell before every other that's located.
fn leads(reef: Reef, located: [Patch], home: Patch, cell: Cell) -> Bool {
  steps = reef.steps(home.cell, cell)
  located.all(rival => rival.fish == home.fish or steps < reef.steps(rival.cell, cell))
}

// These two reach the cell together, and before every other that's located.
fn tie(reef: Reef, located: [Patch], first: Patch, second: Patch, cell: Cell) -> Bool {
  steps = reef.steps(first.cell, cell)
  steps == reef.steps(second.cell, cell) and located.all(rival => {
    rival.fish == first.fish or rival.fish == second.fish or steps < reef.steps(rival.cell, cell)
  })
}
