// Rules out homes from the clues alone. Nothing here is told where the fish really are.
import ./clues { Clue, fits }
import ./demands { Demand, are_open, are_within, demands_of }
import ./grid { Cell }
import ./reef { Reef }

// Counting a garden is slow work for a person, so it waits until a fish has this few homes left.
const most_homes_to_count = 5

// The demand's fish can't live in any of `ruled_out`, because of this clue.
pub data Deduction { clue: Clue, demand: Demand, ruled_out: List<Cell> }

// With its fish in a home that it rules out, its clue is broken, whichever open homes the others
// take.
pub spec fn is_sound(deduction: Deduction, reef: Reef, open: [List<Cell>]) -> Bool {
  every homes: List<Cell> {
    if are_open(open, homes) and fits(reef, [deduction.clue], homes) {
      deduction.demand.fish < homes.size
        and not deduction.ruled_out.has(homes[deduction.demand.fish])
    }
  }
}

// A hint's words and rings come from the demand. Its clue makes it, and each of its homes fails it.
pub spec fn is_explained(deduction: Deduction, reef: Reef, open: [List<Cell>]) -> Bool {
  demand = deduction.demand
  demands_of(deduction.clue, open.size).has(demand) and every home in deduction.ruled_out {
    demand.is_among(open.size) and not demand.allows(reef, open, home)
  }
}

// It rules out at least one home, and only homes that were still open.
pub spec fn is_progress(deduction: Deduction, open: [List<Cell>]) -> Bool {
  homes = open.get(deduction.demand.fish) else return false
  not deduction.ruled_out.is_empty() and every home in deduction.ruled_out { homes.has(home) }
}

// The demand rules out nothing more, or else it's too soon to count its garden.
spec fn is_spent(demand: Demand, reef: Reef, open: [List<Cell>]) -> Bool {
  homes = open.get(demand.fish) else return false
  is_too_soon = demand.need is :at_most(_) | :at_least(_) and homes.size > most_homes_to_count
  is_too_soon or every home in homes {
    demand.is_among(open.size) and demand.allows(reef, open, home)
  }
}

// They're all cells of water, and none is listed twice.
pub spec fn is_part_of(reef: Reef, homes: [Cell]) -> Bool {
  homes.all_distinct(home => home) and every home in homes { reef.water.has(home) }
}

// No clue rules out any more of these homes.
pub spec fn is_dead_end(reef: Reef, clues: [Clue], open: [List<Cell>]) -> Bool {
  (every homes in open { is_part_of(reef, homes) }) and every clue in clues {
    every demand in demands_of(clue, open.size) { is_spent(demand, reef, open) }
  }
}

fn deduce(reef: Reef, open: [List<Cell>], clue: Clue, demand: Demand) -> Deduction? {
  proved require demands_of(clue, open.size).has(demand)
  require demand.is_among(open.size)
  claim if result is some(found) { found.clue == clue and is_sound(found, reef, open) }
  claim if result is some(found) { is_progress(found, open) }
  claim (result is none) == is_spent(demand, reef, open)
  claim if result is some(found) { found.demand == demand and is_explained(found, reef, open) }

  prove every homes: List<Cell> {
    if are_open(open, homes) and fits(reef, [clue], homes) {
      demand.fish < homes.size and demand.allows(reef, open, homes[demand.fish])
    }
  } by {
    demands.demands_follow(clue, reef, homes)
    demands.met_is_allowed(demand, reef, open, homes)
  }

  needs_counting = demand.need is :at_most(_) | :at_least(_)
  if needs_counting and open[demand.fish].size > most_homes_to_count { return none }
  ruled_out = open[demand.fish].filter(home => not demand.allows(reef, open, home))
  if ruled_out.is_empty() { none } else { Deduction { clue, demand, ruled_out } }
}

// The clue names no other fish than these.
pub spec fn is_about(clue: Clue, fish_count: Size) -> Bool {
  every demand in demands_of(clue, fish_count) { demand.is_among(fish_count) }
}

// Everything that can be ruled out in one step from here.
pub fn deductions(reef: Reef, clues: [Clue], open: [List<Cell>]) -> List<Deduction> {
  proved require every clue in clues { is_about(clue, open.size) }
  claim every deduction in result {
    clues.has(deduction.clue) and is_sound(deduction, reef, open) and is_progress(deduction, open)
  }

  claim every deduction in result { is_explained(deduction, reef, open) }
  claim if result.is_empty() {
    every clue in clues {
      every demand in demands_of(clue, open.size) { is_spent(demand, reef, open) }
    }
  }

  var found = List<Deduction>()
  for clue in clues {
    for demand in demands_of(clue, open.size) {
      if deduce(reef, open, clue, demand) is some(deduction) { found.push(deduction) }
    }
  }

  found
}

spec fn keeps_every_answer(reef: Reef, clues: [Clue], open: [List<Cell>]) -> Bool {
  every homes: List<Cell> {
    if homes.size == open.size and fits(reef, clues, homes) { are_open(open, homes) }
  }
}

// So it makes no difference in which order the deductions are taken.
spec fn keeps_every_dead_end(reef: Reef, clues: [Clue], open: [List<Cell>]) -> Bool {
  every stuck: List<List<Cell>> {
    if stuck.size == open.size and is_dead_end(reef, clues, stuck) { are_within(stuck, open) }
  }
}

// A demand that rules out nothing from a few homes doesn't rule those out from among many.
proof fn spares_dead_end(demand: Demand, reef: Reef, few: [List<Cell>], many: [List<Cell>]) {
  require are_within(few, many) and is_spent(demand, reef, few) and not is_spent(demand, reef, many)
  require few[demand.fish].all_distinct(home => home)
  claim every home in few[demand.fish] { demand.allows(reef, many, home) } by {
    pigeonhole(few[demand.fish], it => it, many[demand.fish])
    demands.more_homes_allow_more(demand, reef, few, many, home)
  }
}

// The homes that each fish has left, once nothing more can be ruled out.
pub fn narrow(reef: Reef, clues: [Clue], fish_count: Size) -> List<List<Cell>> {
  claim result.size == fish_count and keeps_every_answer(reef, clues, result)
  claim keeps_every_dead_end(reef, clues, result)

  var open = List.filled(fish_count, reef.water), is_settled = false
  while not is_settled {
    invariant open.size == fish_count and keeps_every_dead_end(reef, clues, open)

    is_settled = true
    for clue in clues {
      invariant open.size == fish_count and keeps_every_dead_end(reef, clues, open)

      for demand in demands_of(clue, fish_count) {
        invariant open.size == fish_count and keeps_every_dead_end(reef, clues, open)

        deduction = deduce(reef, open, clue, demand) else continue
        prove every stuck: List<List<Cell>> {
          if stuck.size == open.size and is_dead_end(reef, clues, stuck) {
            every home in stuck[demand.fish] { not deduction.ruled_out.has(home) }
          }
        } by {
          spares_dead_end(demand, reef, stuck, open)
        }

        open[deduction.demand.fish].retain(home => not deduction.ruled_out.has(home))
        is_settled = false
      }
    }
  }

  open
}
