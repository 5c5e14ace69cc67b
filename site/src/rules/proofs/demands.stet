part of demands

spec fn are_met(demands: [Demand], reef: Reef, homes: [Cell]) -> Bool {
  every demand in demands { is_met(demand, reef, homes) }
}

proof fn outswimming_is_met(patch: Patch, partner: Fish, reef: Reef, homes: [Cell]) {
  require patch.fish < homes.size
  require every rival, home in homes {
    rival == patch.fish
      or rival == partner
      or reef.steps(homes[patch.fish], patch.cell) < reef.steps(home, patch.cell)
  }

  claim are_met(outswimming(patch, partner, homes.size), reef, homes)
}

proof fn border_is_met(own: Patch, across: Patch, reef: Reef, homes: [Cell]) {
  require Clue.border(own, across).holds(reef, homes)
  require every home in homes { reef.water.has(home) }
  claim are_met(border_demands(own, across, homes.size), reef, homes)

  (home, rival_home) = (homes[own.fish], homes[across.fish])
  prove reef.steps(home, across.cell) <= reef.steps(home, own.cell) + 1
  prove reef.steps(rival_home, own.cell) <= reef.steps(rival_home, across.cell) + 1
}

proof fn dispute_is_met(cell: Cell, first: Fish, second: Fish, reef: Reef, homes: [Cell]) {
  require gardens.claimants(reef, homes, cell) == [first, second]
  claim are_met(demands_of(:dispute(cell, first, second), homes.size), reef, homes)

  outswimming_is_met(Patch { fish: first, cell }, second, reef, homes)

  // The same goes for the other fish in the tie.
  outswimming_is_met(Patch { fish: second, cell }, first, reef, homes)
}

proof fn garden_is_between(reef: Reef, open: [List<Cell>], homes: [Cell], fish: Fish) {
  require are_open(open, homes) and fish < homes.size
  claim smallest_garden(reef, open, fish, homes[fish]).size <= garden_size(reef, homes, fish)
  claim largest_garden(reef, open, fish, homes[fish]).size >= garden_size(reef, homes, fish)

  prove every cell in reef.water {
    if must_own(reef, open, fish, homes[fish], cell) { owns(reef, homes, fish, cell) }
  }

  prove every cell in reef.water {
    if owns(reef, homes, fish, cell) { might_own(reef, open, fish, homes[fish], cell) }
  }
}

proof fn gardens_spread_apart(
  reef: Reef,
  few: [List<Cell>],
  many: [List<Cell>],
  fish: Fish,
  home: Cell,
) {
  require are_within(few, many)
  claim smallest_garden(reef, many, fish, home).size <= smallest_garden(reef, few, fish, home).size
  claim largest_garden(reef, many, fish, home).size >= largest_garden(reef, few, fish, home).size

  prove every cell in reef.water {
    if must_own(reef, many, fish, home, cell) { must_own(reef, few, fish, home, cell) }
  }

  prove every cell in reef.water {
    if might_own(reef, few, fish, home, cell) { might_own(reef, many, fish, home, cell) }
  }
}
