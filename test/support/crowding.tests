import /site/src/rules/depths { Dive }
import /site/src/rules/generator { generate }

// In each of these, a size shares its cell with two borders.
test "a number doesn't cover a letter when only one of a crowded cell's clues is red" {
  code = each(
    "pool-2756",
    "lagoon-3840",
    "lagoon-6276",
    "lagoon-9122",
    "channels-3152",
    "channels-5681",
    "maze-7876",
  )
  expect fault_in(generate(Dive.from_code(code) else panic("there's no such reef"))) is none
}
