// On the finished reef, a grazer wanders into a garden, and its owner chases it out.
import ./rules/depths { Dive }
import ./rules/gardens { Fish, are_apart, owns, share_no_neighbor }
import ./rules/generator { generate }
import ./rules/grid { Cell }
import ./rules/puzzle { Puzzle }
import ./rules/reef { is_swim }

part proofs/raids

// Both fish keep to `route`, which leads from the owner's home to water outside its garden. `edge`
// is the position in it of the garden's last cell.
pub data Raid { route: List<Cell>, edge: Int }

// It's a swim from the fish's home, which is in its garden up to `edge` and then goes on outside.
spec fn leaves_garden(raid: Raid, puzzle: Puzzle, fish: Fish) -> Bool {
  home = puzzle.answer.get(fish) else return false
  raid.edge >= 0
    and raid.edge + 2 <= raid.route.size <= raid.edge + 3
    and is_swim(puzzle.reef, raid.route, home, raid.route[raid.route.size - 1])
    and every at, cell in raid.route {
      owns(puzzle.reef, puzzle.answer, fish, cell) == (at <= raid.edge)
    }
}

spec fn spares_neighbors(raid: Raid, puzzle: Puzzle, fish: Fish) -> Bool {
  every other, home in puzzle.answer { other == fish or not raid.route.has(home) }
}

// A raid ends two cells outside the garden. If those are all neighbors' homes, it stops one short.
pub fn raids_on(puzzle: Puzzle, fish: Fish) -> List<Raid> {
  require fish < puzzle.fish_count()
  claim if are_apart(puzzle.answer) {
    every raid in result { leaves_garden(raid, puzzle, fish) }
  }

  claim if are_apart(puzzle.answer) {
    every raid in result { spares_neighbors(raid, puzzle, fish) }
  }

  claim if are_apart(puzzle.answer) and share_no_neighbor(puzzle.reef, puzzle.answer) {
    every raid in result { raid.edge >= 1 }
  }

  claim if are_apart(puzzle.answer) and puzzle.fish_count() >= 2 { not result.is_empty() }

  long = long_raids_on(puzzle, fish)
  proof raids_have_room(long, puzzle, fish)
  clear = long.filter(raid => not puzzle.answer.has(raid.route[raid.route.size - 1]))
  if clear.is_empty() { long.map(cut_short) } else { clear }
}

fn cut_short(raid: Raid) -> Raid { Raid { ..raid, route: raid.route[..raid.route.size - 1] } }

// These are the few that end farthest from any home, so that raids seldom run into each other.
fn long_raids_on(puzzle: Puzzle, fish: Fish) -> List<Raid> {
  require fish < puzzle.fish_count()
  claim if are_apart(puzzle.answer) {
    every raid in result {
      leaves_garden(raid, puzzle, fish) and raid.route.size == raid.edge + 3
    }
  }

  claim if are_apart(puzzle.answer) and puzzle.fish_count() >= 2 { not result.is_empty() }

  routes = puzzle.reef.water.map(exit => puzzle.reef.route(puzzle.answer[fish], exit))
  prove if are_apart(puzzle.answer) and puzzle.fish_count() >= 2 {
    any route in routes { route.size - count_owned(puzzle, fish, route) == 2 }
  } by {
    some_route_leaves(puzzle, fish)
  }

  var found = List<Raid>()
  for index, route in routes {
    invariant if found.is_empty() {
      every at in 0..index { routes[at].size - count_owned(puzzle, fish, routes[at]) != 2 }
    }

    invariant if are_apart(puzzle.answer) {
      every raid in found {
        leaves_garden(raid, puzzle, fish) and raid.route.size == raid.edge + 3
      }
    }

    proof garden_comes_first(puzzle, fish, route)
    proof home_is_owned(puzzle, fish)
    owned = count_owned(puzzle, fish, route)
    if route.size - owned == 2 { found.push(Raid { route, edge: owned - 1 }) }
  }

  found.sort_by(raid => -clearance(puzzle, raid.route[raid.route.size - 1]))
  found.truncate(4)
  found
}

// The ending takes each fish's raids in turn, so it would panic if one had none.
pub proof fn every_fish_has_a_raid(dive: Dive, fish: Fish) {
  claim if generate(dive) returns board and fish < dive.depth.fish_count {
    if raids_on(board, fish) returns planned { not planned.is_empty() }
  }
}

// On every reef, a grazer's route has a cell of the garden to feed in, and no neighbor's home.
pub proof fn every_raid_is_a_chase(dive: Dive, fish: Fish) {
  claim if generate(dive) returns board and fish < dive.depth.fish_count {
    if raids_on(board, fish) returns planned {
      every raid in planned {
        raid.edge >= 1 and leaves_garden(raid, board, fish) and spares_neighbors(raid, board, fish)
      }
    }
  }
}

fn count_owned(puzzle: Puzzle, fish: Fish, cells: [Cell]) -> Int {
  cells.count(cell => owns(puzzle.reef, puzzle.answer, fish, cell))
}

fn clearance(puzzle: Puzzle, cell: Cell) -> Int {
  puzzle.answer.map(home => puzzle.reef.steps(home, cell)).min() else panic("a reef has fish")
}

// The seconds into a raid at which each thing happens.
pub const grazing_at = 2.2
pub const charge_at = 3.4
pub const standoff_at = 4.4
pub const return_at = 5.2
pub const home_at = 6.8
pub const raid_seconds = 7.5

// Eases from 0 to 1 between two times.
pub fn progress(seconds: F64, from: F64, to: F64) -> F64 {
  share = ((seconds - from) / (to - from)).clamp(0.0, 1.0)
  share * share * (3.0 - 2.0 * share)
}

// How many steps along the route the owner is. It stops at its border, and then goes home.
pub fn Raid.owner_at(self, seconds: F64) -> F64 {
  F64(@edge) * (progress(seconds, charge_at, standoff_at) - progress(seconds, return_at, home_at))
}

// The grazer feeds until the owner is almost on it, and then stays just ahead.
pub fn Raid.grazer_at(self, seconds: F64) -> F64 {
  // It keeps a little short of the last cell's center, or its tail could reach into a home beyond.
  (meal, exit) = (F64(max(1, @edge - 1)), F64(@route.size - 1) - 0.1)
  undisturbed = exit + (meal - exit) * progress(seconds, 0.0, grazing_at)
  chased = max(undisturbed, @owner_at(seconds) + 0.9)
  chased + (exit - chased) * progress(seconds, standoff_at - 0.4, return_at)
}
