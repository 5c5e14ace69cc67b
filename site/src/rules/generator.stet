// Grows a reef, hides fish in it and chooses clues. It only proposes, and `Puzzle.of` decides.
import random { Rng }
import ./clues { Clue, Patch }
import ./depths { Depth, Dive }
import ./gardens { are_apart, garden_size, owns, share_no_neighbor, tenure }
import ./grid { Cell, touches }
import ./puzzle { Puzzle }
import ./reef { Reef }

const longest_ridge = 5
const least_steps_between_homes = 3

// It has its depth's fish, which live apart, and no clue is on a home.
spec fn is_playable(board: Puzzle, depth: Depth) -> Bool {
  board.answer.size == depth.fish_count
    and are_apart(board.answer)
    and share_no_neighbor(board.reef, board.answer)
    and every clue in board.clues {
      every cell in clue.cells() { not board.answer.has(cell) }
    }
}

pub fn generate(dive: Dive) -> Puzzle {
  claim is_playable(result, dive.depth)

  var rng = random.stream(dive.number, Int(dive.depth))
  loop {
    if attempt(dive.depth, edit rng) is some(found) { return found }
  }
}

fn attempt(depth: Depth, edit rng: Rng) -> Puzzle? {
  claim if result is some(made) { is_playable(made, depth) }

  reef = try Reef.of(grow_coral(depth, edit rng))
  homes = try hide_fish(reef, depth.fish_count, edit rng)

  // No clue is drawn on a home, where the fish would cover it.
  offered =
    true_clues(reef, homes, edit rng).filter(clue => not clue.cells().any(cell => homes.has(cell)))
  if not has_every_kind(offered) { return none }
  prove clues.fits(reef, offered, homes)
  pared(try Puzzle.of(reef, offered, depth.fish_count))
}

// Returns the water that's left. Coral grows in winding ridges, so that there are channels between.
fn grow_coral(depth: Depth, edit rng: Rng) -> List<Cell> {
  var water = grid.cells(depth.columns, depth.rows), coral = List<Cell>()
  while coral.size < depth.coral {
    var choices = water
    for _ in 0..rng.between(1, longest_ridge) {
      tip = roomiest(choices, coral, edit rng) else break
      water.retain(cell => cell != tip)
      coral.push(tip)
      choices = water.filter(cell => touches(cell, tip) and crowding(cell, coral) == 1)
    }
  }

  water
}

fn crowding(cell: Cell, coral: [Cell]) -> Int { coral.count(other => touches(cell, other)) }

fn roomiest(choices: [Cell], coral: [Cell], edit rng: Rng) -> Cell? {
  rng.sample(choices, 8).min_by(cell => crowding(cell, coral))
}

fn hide_fish(reef: Reef, count: Size, edit rng: Rng) -> List<Cell>? {
  claim if result is some(found) {
    found.size == count
      and are_apart(found)
      and share_no_neighbor(reef, found)
      and every home in found { reef.water.has(home) }
  }

  var free = reef.water, homes = List<Cell>()
  for _ in 0..count {
    invariant every cell in free {
      reef.water.has(cell) and every home in homes { home != cell and not touches(home, cell) }
    }

    invariant share_no_neighbor(reef, homes) and every home in homes { reef.water.has(home) }
    invariant every cell in free {
      every home in homes { reef.steps(home, cell) >= least_steps_between_homes }
    }

    home = try rng.choice(free)
    prove every other in homes {
      every cell in reef.water {
        if touches(other, cell) { reef.steps(other, cell) <= 1 and not touches(cell, home) }
      }
    }

    homes.push(home)
    free.retain(cell => reef.steps(home, cell) >= least_steps_between_homes)
  }

  homes
}

// Every border and two-way dispute, and one size for each garden, in a random order.
fn true_clues(reef: Reef, homes: [Cell], edit rng: Rng) -> List<Clue> {
  claim every clue in result { clue.holds(reef, homes) }

  var found = List<Clue>(), patches = List<Patch>()
  for cell in reef.water {
    invariant every it in patches {
      reef.water.has(it.cell) and owns(reef, homes, it.fish, it.cell)
    }

    match tenure(reef, homes, cell) {
      :owned(fish) => patches.push(Patch { fish, cell })
      :disputed(tied) => if tied is [first, second] { found.push(:dispute(cell, first, second)) }
    }
  }

  for near in patches {
    for far in patches {
      if near.fish < far.fish and touches(near.cell, far.cell) { found.push(:border(near, far)) }
    }
  }

  for fish in 0..homes.size {
    invariant every clue in found { clue.holds(reef, homes) }

    patch = rng.choice(patches.filter(it => it.fish == fish)) else continue
    found.push(:garden(patch, garden_size(reef, homes, fish)))
  }

  rng.shuffle(edit found)
  found
}

fn has_every_kind(shown: [Clue]) -> Bool {
  shown.any(it => it is :border(_, _))
    and shown.any(it => it is :dispute(_, _, _))
    and shown.any(it => it is :garden(_, _))
}

// Drops each clue that the puzzle can do without.
fn pared(full: Puzzle) -> Puzzle {
  claim result.reef == full.reef
  claim result.answer == full.answer and every clue in result.clues { full.clues.has(clue) }

  var best = full
  for clue in full.clues {
    invariant best.reef == full.reef
    invariant best.answer == full.answer and every kept in best.clues { full.clues.has(kept) }

    rest = best.clues.filter(other => other != clue)
    if has_every_kind(rest) and Puzzle.of(full.reef, rest, full.fish_count()) is some(leaner) {
      prove clues.fits(leaner.reef, leaner.clues, full.answer)
      best = leaner
    }
  }

  best
}
