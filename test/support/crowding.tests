import random
import /site/src/rules/depths { Dive }
import /site/src/rules/generator { generate }

// In each of these, a size shares its cell with two borders. That can put a number over a letter
// when only one of the three is red.
const shared_cells = [
  "pool-2756", "lagoon-3840", "lagoon-6276", "lagoon-9122", "channels-3152", "channels-5681",
  "maze-7876",
]

// Each of these has a knot of clues, with little room around it for their verdicts.
const knots = [
  "pool-11", "pool-17", "pool-676", "pool-1042", "lagoon-4", "channels-263", "maze-1079",
]

test "every letter, number and verdict can be made out, on the most crowded reefs" {
  dive = Dive.from_code(each(shared_cells[..] + knots)) else panic("there's no such reef")
  expect check_every_crowd(generate(dive)) succeeds
}

test "every verdict is whole and beside its own clue, wherever fish crowd" (dive: Dive, seed: u32) {
  set_time_limit(120s)
  board = generate(dive)
  var rng = random.new(seed)
  middle = center_of(board.clues[rng.below(board.clues.size)].cells()[0])
  var homes = board.reef.water.filter(cell => (center_of(cell) - middle).length() < 160.0)
  rng.shuffle(edit homes)
  homes.truncate(board.fish_count())
  expect check_verdicts(board, homes) succeeds
}
