import random
import /site/src/rules/depths { Dive }
import /site/src/rules/generator { generate }

// In each of these, a size shares its cell with two borders.
test "a number doesn't cover a letter when only one of a crowded cell's clues is red" {
  code = each(
    "pool-2756",
    "lagoon-3840",
    "lagoon-6276",
    "lagoon-9122",
    "channels-3152",
    "channels-5681",
    "maze-7876",
  )
  expect fault_in(generate(Dive.from_code(code) else panic("there's no such reef"))) is none
}

// Each of these has a knot of clues, with little room around it.
test "every verdict is whole and beside its own clue, on the most crowded reefs" {
  code =
    each("pool-11", "pool-17", "pool-676", "pool-1042", "lagoon-4", "channels-263", "maze-1079")
  expect fault_in(generate(Dive.from_code(code) else panic("there's no such reef"))) is none
}

test "every verdict is whole and beside its own clue, wherever fish crowd" (dive: Dive, seed: u32) {
  set_time_limit(120s)
  board = generate(dive)
  var rng = random.new(seed)
  middle = center_of(board.clues[rng.below(board.clues.size)].cells()[0])
  var homes = board.reef.water.filter(cell => (center_of(cell) - middle).length() < 160.0)
  rng.shuffle(edit homes)
  homes.truncate(board.fish_count())
  expect fault_with_fish_in(board, homes) is none
}
