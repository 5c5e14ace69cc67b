// Grows a reef, hides fish in it and chooses clues. It only proposes, and `Puzzle.of` decides.
import random { Rng }
import ./clues { Clue, Patch }
import ./depths { Depth, Dive }
import ./gardens { garden_size, tenure }
import ./grid { Cell, touches }
import ./puzzle { Puzzle }
import ./reef { Reef }

const longest_ridge = 5
const least_steps_between_homes = 3

pub fn generate(dive: Dive) -> Puzzle {
  var rng = random.stream(dive.number, Int(dive.depth))
  loop {
    if attempt(dive.depth, edit rng) is some(found) { return found }
  }
}

fn attempt(depth: Depth, edit rng: Rng) -> Puzzle? {
  reef = try Reef.of(grow_coral(depth, edit rng))
  homes = try hide_fish(reef, depth.fish_count, edit rng)

  // No clue is drawn on a home, where the fish would cover it.
  offered =
    true_clues(reef, homes, edit rng).filter(clue => not clue.cells().any(cell => homes.has(cell)))
  if not has_every_kind(offered) { return none }
  pared(try Puzzle.of(reef, offered, depth.fish_count))
}

// Returns the water that's left. Coral grows in winding ridges, so that there are channels between.
fn grow_coral(depth: Depth, edit rng: Rng) -> List<Cell> {
  var water = grid.cells(depth.columns, depth.rows), coral = List<Cell>()
  while coral.size < depth.coral {
    var choices = water
    for _ in 0..rng.between(1, longest_ridge) {
      tip = roomiest(choices, coral, edit rng) else break
      water.retain(cell => cell != tip)
      coral.push(tip)
      choices = water.filter(cell => touches(cell, tip) and crowding(cell, coral) == 1)
    }
  }

  water
}

fn crowding(cell: Cell, coral: [Cell]) -> Int { coral.count(other => touches(cell, other)) }

fn roomiest(choices: [Cell], coral: [Cell], edit rng: Rng) -> Cell? {
  rng.sample(choices, 8).min_by(cell => crowding(cell, coral))
}

fn hide_fish(reef: Reef, count: Size, edit rng: Rng) -> List<Cell>? {
  var free = reef.water, homes = List<Cell>()
  for _ in 0..count {
    home = try rng.choice(free)
    homes.push(home)
    free.retain(cell => reef.steps(home, cell) >= least_steps_between_homes)
  }

  homes
}

// Every border and two-way dispute, and one size for each garden, in a random order.
fn true_clues(reef: Reef, homes: [Cell], edit rng: Rng) -> List<Clue> {
  var found = List<Clue>(), patches = List<Patch>()
  for cell in reef.water {
    match tenure(reef, homes, cell) {
      :owned(fish) => patches.push(Patch { fish, cell })
      :disputed(tied) => if tied is [first, second] { found.push(:dispute(cell, first, second)) }
    }
  }

  for near in patches {
    for far in patches {
      if near.fish < far.fish and touches(near.cell, far.cell) { found.push(:border(near, far)) }
    }
  }

  for fish in 0..homes.size {
    patch = rng.choice(patches.filter(it => it.fish == fish)) else continue
    found.push(:garden(patch, garden_size(reef, homes, fish)))
  }

  rng.shuffle(edit found)
  found
}

fn has_every_kind(shown: [Clue]) -> Bool {
  shown.any(it => it is :border(_, _))
    and shown.any(it => it is :dispute(_, _, _))
    and shown.any(it => it is :garden(_, _))
}

// Drops each clue that the puzzle can do without.
fn pared(full: Puzzle) -> Puzzle {
  var best = full
  for clue in full.clues {
    rest = best.clues.filter(other => other != clue)
    if has_every_kind(rest) and Puzzle.of(full.reef, rest, full.fish_count()) is some(leaner) {
      best = leaner
    }
  }

  best
}
