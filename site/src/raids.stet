// On the finished reef, a grazer wanders into a garden, and its owner chases it out.
import ./rules/gardens { Fish, owns }
import ./rules/grid { Cell }
import ./rules/puzzle { Puzzle }

// Both fish keep to `route`, which leads from the owner's home to water outside its garden. `edge`
// is the position in it of the garden's last cell.
pub data Raid { route: List<Cell>, edge: Int }

// These are the few that end farthest from any home, so that raids seldom run into each other.
pub fn raids_on(puzzle: Puzzle, fish: Fish) -> List<Raid> {
  var found = puzzle.reef.water.filter_map(exit => {
    route = puzzle.reef.route(puzzle.answer[fish], exit)
    owned = route.count(cell => owns(puzzle.reef, puzzle.answer, fish, cell))
    if route.size - owned == 2 { Raid { route, edge: owned - 1 } } else { none }
  })

  found.sort_by(raid => -clearance(puzzle, raid.route[raid.route.size - 1]))
  found.truncate(4)
  found
}

fn clearance(puzzle: Puzzle, cell: Cell) -> Int {
  puzzle.answer.map(home => puzzle.reef.steps(home, cell)).min() else panic("a reef has fish")
}

// The seconds into a raid at which each thing happens.
pub const grazing_at = 2.2
pub const charge_at = 3.4
pub const standoff_at = 4.4
pub const return_at = 5.2
pub const home_at = 6.8
pub const raid_seconds = 7.5

// Eases from 0 to 1 between two times.
pub fn progress(seconds: F64, from: F64, to: F64) -> F64 {
  share = ((seconds - from) / (to - from)).clamp(0.0, 1.0)
  share * share * (3.0 - 2.0 * share)
}

// How many steps along the route the owner is. It stops at its border, and then goes home.
pub fn Raid.owner_at(self, seconds: F64) -> F64 {
  F64(@edge) * (progress(seconds, charge_at, standoff_at) - progress(seconds, return_at, home_at))
}

// The grazer feeds until the owner is almost on it, and then stays just ahead.
pub fn Raid.grazer_at(self, seconds: F64) -> F64 {
  (meal, exit) = (F64(max(1, @edge - 1)), F64(@route.size - 1))
  undisturbed = exit + (meal - exit) * progress(seconds, 0.0, grazing_at)
  chased = max(undisturbed, @owner_at(seconds) + 0.9)
  chased + (exit - chased) * progress(seconds, standoff_at - 0.4, return_at)
}
