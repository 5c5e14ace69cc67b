// Splits a clue into simple demands on one fish at a time. Each can be tested while the other fish
// are still hidden, and explained in a sentence.
//
// Throughout, `open` lists for each fish the homes that haven't been ruled out.
import ./clues { Clue, Patch }
import ./gardens { Fish, garden_size, owns }
import ./grid { Cell }
import ./reef { Reef }

part proofs/demands

// `cell` is the clue's cell that the fish's steps are counted to.
pub data Demand { fish: Fish, cell: Cell, need: Need }

pub type Need =
  // It reaches its own side of a border before the cell across it.
  | own_side(across: Patch)
  // It takes as many steps as the rival takes to the rival's cell.
  | level_with(rival: Patch)
  | ahead_of(rival: Fish)
  | behind(rival: Fish)
  | at_most(size: Size)
  | at_least(size: Size)

pub spec fn is_met(demand: Demand, reef: Reef, homes: [Cell]) -> Bool {
  home = homes.get(demand.fish) else return false
  steps = reef.steps(home, demand.cell)
  match demand.need {
    :own_side(across) => steps < reef.steps(home, across.cell)
    :level_with(rival) =>
      rival.fish < homes.size and steps == reef.steps(homes[rival.fish], rival.cell)
    :ahead_of(rival) => rival < homes.size and steps < reef.steps(homes[rival], demand.cell)
    :behind(rival) => rival < homes.size and steps > reef.steps(homes[rival], demand.cell)
    :at_most(size) => garden_size(reef, homes, demand.fish) <= size
    :at_least(size) => garden_size(reef, homes, demand.fish) >= size
  }
}

pub fn demands_of(clue: Clue, fish_count: Size) -> List<Demand> {
  match clue {
    :border(near, far) =>
      border_demands(near, far, fish_count) + border_demands(far, near, fish_count)
    :dispute(cell, first, second) => tie_demands(
      Patch { fish: first, cell },
      Patch { fish: second, cell },
      fish_count,
    ) + tie_demands(Patch { fish: second, cell }, Patch { fish: first, cell }, fish_count)
    :garden(patch, size) => outswimming(patch, patch.fish, fish_count)
      + [on(patch, :at_most(size)), on(patch, :at_least(size))]
  }
}

fn on(patch: Patch, need: Need) -> Demand { Demand { fish: patch.fish, cell: patch.cell, need } }

// Each fish is the same number of steps from its own side. If either were nearer, it would win or
// tie the cell across the border too.
fn border_demands(own: Patch, across: Patch, fish_count: Size) -> List<Demand> {
  [on(own, :own_side(across))] + tie_demands(own, across, fish_count)
}

fn tie_demands(own: Patch, rival: Patch, fish_count: Size) -> List<Demand> {
  [on(own, :level_with(rival))] + outswimming(own, rival.fish, fish_count)
}

// The patch's fish reaches its cell before every other fish, apart from `partner`.
fn outswimming(patch: Patch, partner: Fish, fish_count: Size) -> List<Demand> {
  claim every demand in result {
    rival = if demand.need is :ahead_of(other) { other } else { demand.fish }
    rival < fish_count
      and rival != patch.fish
      and rival != partner
      and (demand == on(patch, :ahead_of(rival)) or demand == losing_to(patch, rival))
  }

  var found = List<Demand>()
  for rival in 0..fish_count {
    if rival == patch.fish or rival == partner { continue }
    found.push(on(patch, :ahead_of(rival)))
    found.push(losing_to(patch, rival))
  }

  found
}

fn losing_to(patch: Patch, fish: Fish) -> Demand {
  Demand { fish, cell: patch.cell, need: :behind(patch.fish) }
}

// A clue demands nothing that it doesn't imply.
pub proof fn demands_follow(clue: Clue, reef: Reef, homes: [Cell]) {
  require clue.holds(reef, homes) and every home in homes { reef.water.has(home) }
  claim every demand in demands_of(clue, homes.size) { is_met(demand, reef, homes) }

  match clue {
    :border(near, far) => {
      border_is_met(near, far, reef, homes)  // The near fish meets its demands.
      border_is_met(far, near, reef, homes)  // The same goes for the other side.
    }
    :dispute(cell, first, second) => dispute_is_met(cell, first, second, reef, homes)
    :garden(patch, _) => outswimming_is_met(patch, patch.fish, reef, homes)
  }
}

// Whether each fish that it mentions is one of these.
pub fn Demand.is_among(self, fish_count: Size) -> Bool {
  @fish < fish_count and match @need {
    :level_with(rival) => rival.fish < fish_count
    :ahead_of(rival) | :behind(rival) => rival < fish_count
    else => true
  }
}

// Returns false if the fish can't meet this demand from `home`, whichever open homes the others
// take.
pub fn Demand.allows(self, reef: Reef, open: [List<Cell>], home: Cell) -> Bool {
  require @is_among(open.size)
  claim never panics

  steps = reef.steps(home, @cell)
  match @need {
    :own_side(across) => steps < reef.steps(home, across.cell)
    :level_with(rival) => open[rival.fish].any(other => steps == reef.steps(other, rival.cell))
    :ahead_of(rival) => open[rival].any(other => steps < reef.steps(other, @cell))
    :behind(rival) => open[rival].any(other => steps > reef.steps(other, @cell))
    :at_most(size) => smallest_garden(reef, open, @fish, home).size <= size
    :at_least(size) => largest_garden(reef, open, @fish, home).size >= size
  }
}

// The cells that a fish at `home` would own, whichever open homes the others took.
pub fn smallest_garden(reef: Reef, open: [List<Cell>], fish: Fish, home: Cell) -> List<Cell> {
  reef.water.filter(cell => must_own(reef, open, fish, home, cell))
}

// The cells that a fish at `home` has any chance of owning.
pub fn largest_garden(reef: Reef, open: [List<Cell>], fish: Fish, home: Cell) -> List<Cell> {
  reef.water.filter(cell => might_own(reef, open, fish, home, cell))
}

fn must_own(reef: Reef, open: [List<Cell>], fish: Fish, home: Cell, cell: Cell) -> Bool {
  claim result == every rival, others in open {
    rival == fish or every other in others { reef.steps(home, cell) < reef.steps(other, cell) }
  }

  steps = reef.steps(home, cell)
  for rival, others in open {
    if rival != fish and others.any(other => reef.steps(other, cell) <= steps) { return false }
  }

  true
}

fn might_own(reef: Reef, open: [List<Cell>], fish: Fish, home: Cell, cell: Cell) -> Bool {
  claim result == every rival, others in open {
    rival == fish or any other in others { reef.steps(home, cell) < reef.steps(other, cell) }
  }

  steps = reef.steps(home, cell)
  for rival, others in open {
    if rival != fish and others.all(other => reef.steps(other, cell) <= steps) { return false }
  }

  true
}

pub spec fn are_open(open: [List<Cell>], homes: [Cell]) -> Bool {
  open.size == homes.size and every fish in 0..homes.size { open[fish].has(homes[fish]) }
}

// A home that's part of some way to meet a demand is always allowed.
pub proof fn met_is_allowed(demand: Demand, reef: Reef, open: [List<Cell>], homes: [Cell]) {
  require are_open(open, homes) and is_met(demand, reef, homes)
  claim demand.allows(reef, open, homes[demand.fish])

  garden_is_between(reef, open, homes, demand.fish)
}

pub spec fn are_within(few: [List<Cell>], many: [List<Cell>]) -> Bool {
  few.size == many.size and every fish in 0..few.size {
    every home in few[fish] { many[fish].has(home) }
  }
}

// Giving the other fish more homes never rules one out.
pub proof fn more_homes_allow_more(
  demand: Demand,
  reef: Reef,
  few: [List<Cell>],
  many: [List<Cell>],
  home: Cell,
) {
  require are_within(few, many) and demand.is_among(few.size) and demand.allows(reef, few, home)
  claim demand.allows(reef, many, home)

  gardens_spread_apart(reef, few, many, demand.fish, home)
}
