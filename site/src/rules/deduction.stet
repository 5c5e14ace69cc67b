// Rules out homes from the clues alone. Nothing here is told where the fish really are.
import ./clues { Clue, fits }
import ./demands { Demand, are_open, demands_of }
import ./grid { Cell }
import ./reef { Reef }

// Counting a garden is slow work for a person, so it waits until a fish has this few homes left.
const most_homes_to_count = 5

// The demand's fish can't live in any of `ruled_out`, because of this clue.
pub data Deduction { clue: Clue, demand: Demand, ruled_out: List<Cell> }

// With its fish in a home that it rules out, its clue is broken, whichever open homes the others
// take.
pub spec fn is_sound(deduction: Deduction, reef: Reef, open: [List<Cell>]) -> Bool {
  every homes: List<Cell> {
    if are_open(open, homes) and fits(reef, [deduction.clue], homes) {
      deduction.demand.fish < homes.size
        and not deduction.ruled_out.has(homes[deduction.demand.fish])
    }
  }
}

// It rules out at least one home, and only homes that were still open.
pub spec fn is_progress(deduction: Deduction, open: [List<Cell>]) -> Bool {
  homes = open.get(deduction.demand.fish) else return false
  not deduction.ruled_out.is_empty() and every home in deduction.ruled_out { homes.has(home) }
}

fn deduce(reef: Reef, open: [List<Cell>], clue: Clue, demand: Demand) -> Deduction? {
  proved require demands_of(clue, open.size).has(demand)
  claim if result is some(found) { found.clue == clue and is_sound(found, reef, open) }
  claim if result is some(found) { is_progress(found, open) }

  prove every homes: List<Cell> {
    if are_open(open, homes) and fits(reef, [clue], homes) {
      demand.fish < homes.size and demand.allows(reef, open, homes[demand.fish])
    }
  } by {
    demands.demands_follow(clue, reef, homes)
    demands.met_is_allowed(demand, reef, open, homes)
  }

  needs_counting = demand.need is :at_most(_) | :at_least(_)
  if needs_counting and open[demand.fish].size > most_homes_to_count { return none }
  ruled_out = open[demand.fish].filter(home => not demand.allows(reef, open, home))
  if ruled_out.is_empty() { none } else { Deduction { clue, demand, ruled_out } }
}

// Everything that can be ruled out in one step from here.
pub fn deductions(reef: Reef, clues: [Clue], open: [List<Cell>]) -> List<Deduction> {
  claim every deduction in result {
    clues.has(deduction.clue) and is_sound(deduction, reef, open) and is_progress(deduction, open)
  }

  var found = List<Deduction>()
  for clue in clues {
    for demand in demands_of(clue, open.size) {
      if deduce(reef, open, clue, demand) is some(deduction) { found.push(deduction) }
    }
  }

  found
}

spec fn keeps_every_answer(reef: Reef, clues: [Clue], open: [List<Cell>]) -> Bool {
  every homes: List<Cell> {
    if homes.size == open.size and fits(reef, clues, homes) { are_open(open, homes) }
  }
}

// The homes that each fish has left, once nothing more can be ruled out.
pub fn narrow(reef: Reef, clues: [Clue], fish_count: Size) -> List<List<Cell>> {
  claim result.size == fish_count and keeps_every_answer(reef, clues, result)

  var open = List.filled(fish_count, reef.water), is_settled = false
  while not is_settled {
    is_settled = true
    for clue in clues {
      for demand in demands_of(clue, fish_count) {
        deduction = deduce(reef, open, clue, demand) else continue
        open[deduction.demand.fish].retain(home => not deduction.ruled_out.has(home))
        is_settled = false
      }
    }
  }

  open
}
