// Who owns each cell, once every fish has a home. A list of homes has one cell for each fish.
import ./grid { Cell, touches }
import ./reef { Reef }

// A fish is its position in the list of homes.
pub type Fish = Size

// No two fish share a home, or live side by side.
pub spec fn are_apart(homes: [Cell]) -> Bool {
  every later in 0..homes.size {
    every earlier in 0..later {
      homes[earlier] != homes[later] and not touches(homes[earlier], homes[later])
    }
  }
}

// No cell of water touches two homes.
pub spec fn share_no_neighbor(reef: Reef, homes: [Cell]) -> Bool {
  every later in 0..homes.size {
    every earlier in 0..later {
      not any cell in reef.water {
        touches(homes[earlier], cell) and touches(cell, homes[later])
      }
    }
  }
}

// A cell belongs to the fish that can swim there in fewer steps than any other.
pub fn owns(reef: Reef, homes: [Cell], fish: Fish, cell: Cell) -> Bool {
  claim result
    == (fish < homes.size and every rival, home in homes {
      rival == fish or reef.steps(homes[fish], cell) < reef.steps(home, cell)
    })

  if fish >= homes.size { return false }
  for rival, home in homes {
    if rival != fish and reef.steps(home, cell) <= reef.steps(homes[fish], cell) { return false }
  }

  true
}

pub fn is_nearest(reef: Reef, homes: [Cell], fish: Fish, cell: Cell) -> Bool {
  claim result
    == (fish < homes.size
      and not any home in homes { reef.steps(home, cell) < reef.steps(homes[fish], cell) })

  fish < homes.size and homes.all(home => reef.steps(homes[fish], cell) <= reef.steps(home, cell))
}

// The fish that are nearest to a cell. That's its owner alone, or else those that dispute it.
pub fn claimants(reef: Reef, homes: [Cell], cell: Cell) -> List<Fish> {
  claim every fish: Fish { result.has(fish) == is_nearest(reef, homes, fish, cell) }
  claim every at in 1..result.size { result[at - 1] < result[at] }

  var found = List<Fish>()
  for fish in 0..homes.size {
    if is_nearest(reef, homes, fish, cell) { found.push(fish) }
  }

  found
}

pub type Tenure = owned(Fish) | disputed(List<Fish>)

pub fn tenure(reef: Reef, homes: [Cell], cell: Cell) -> Tenure {
  require not homes.is_empty()

  // A cell is disputed exactly when its nearest fish tie.
  claim (result is :disputed(_)) == any second in 0..homes.size {
    any first in 0..second {
      is_nearest(reef, homes, first, cell) and is_nearest(reef, homes, second, cell)
    }
  }

  claim if result is :disputed(tied) { tied == claimants(reef, homes, cell) }
  claim every fish: Fish { (result == :owned(fish)) == owns(reef, homes, fish, cell) }

  proof some_fish_is_nearest(reef, homes, cell)
  nearest = claimants(reef, homes, cell)
  if nearest.size == 1 { :owned(nearest[0]) } else { :disputed(nearest) }
}

proof fn some_fish_is_nearest(reef: Reef, homes: [Cell], cell: Cell) {
  require not homes.is_empty()
  claim any fish in 0..homes.size { is_nearest(reef, homes, fish, cell) }

  if homes.size > 1 { some_fish_is_nearest(reef, homes[..homes.size - 1], cell) }
}

// A garden includes its owner's home, and no disputed cells.
pub fn garden_size(reef: Reef, homes: [Cell], fish: Fish) -> Int {
  claim result == reef.water.count(
    cell => fish < homes.size and every rival, home in homes {
      rival == fish or reef.steps(homes[fish], cell) < reef.steps(home, cell)
    }
  )

  reef.water.count(cell => owns(reef, homes, fish, cell))
}
