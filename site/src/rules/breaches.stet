// Which clues are broken already, while some fish are still hidden. A hidden fish can take cells
// from the others, but can never give them one. Nothing here is given the answer.
import ./clues { Clue, Patch }
import ./gardens { Fish }
import ./grid { Cell }
import ./reef { Reef }

// A clue isn't judged until every fish that it names is located.
pub fn is_breached(reef: Reef, located: [Patch], clue: Clue) -> Bool {
  match clue {
    :border(near, far) => {
      near_home = find_home(located, near.fish) else return false
      far_home = find_home(located, far.fish) else return false
      not (leads(reef, located, near_home, near.cell) and leads(reef, located, far_home, far.cell))
    }
    :dispute(cell, first, second) => {
      first_home = find_home(located, first) else return false
      second_home = find_home(located, second) else return false
      not tie(reef, located, first_home, second_home, cell)
    }
    :garden(patch, size) => {
      home = find_home(located, patch.fish) else return false

      // A garden that's too large may yet lose its extra cells.
      not leads(reef, located, home, patch.cell)
        or reef.water.count(cell => leads(reef, located, home, cell)) < size
    }
  }
}

fn find_home(located: [Patch], fish: Fish) -> Patch? { located.first_where(it => it.fish == fish) }

// From its home, this fish reaches the cell before every other that's located.
fn leads(reef: Reef, located: [Patch], home: Patch, cell: Cell) -> Bool {
  steps = reef.steps(home.cell, cell)
  located.all(rival => rival.fish == home.fish or steps < reef.steps(rival.cell, cell))
}

// These two reach the cell together, and before every other that's located.
fn tie(reef: Reef, located: [Patch], first: Patch, second: Patch, cell: Cell) -> Bool {
  steps = reef.steps(first.cell, cell)
  steps == reef.steps(second.cell, cell) and located.all(rival => {
    rival.fish == first.fish or rival.fish == second.fish or steps < reef.steps(rival.cell, cell)
  })
}
