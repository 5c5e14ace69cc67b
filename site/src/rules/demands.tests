import ./sketches { at, cells, channel, horseshoe, names, patch }

// The homes in a straight channel that are left to fish 0, if fish 1 is in one of `rival_homes`.
fn allowed(cell: Str, need: Need, rival_homes: Str) -> Text {
  reef = channel()
  demand = Demand { fish: 0, cell: at(cell), need }
  names(reef.water.filter(home => demand.allows(reef, [reef.water, cells(rival_homes)], home)))
}

expect allowed("A3", :own_side(patch(1, "A4")), "A7") == "A1 A2 A3"
expect allowed("A4", :level_with(patch(1, "A5")), "A5 A7") == "A2 A4 A6"
expect allowed("A4", :ahead_of(1), "A5 A6") == "A3 A4 A5"
expect allowed("A4", :behind(1), "A5 A6") == "A1 A2 A6 A7"
expect allowed("A1", :at_most(3), "A6 A7") == "A1 A2 A6 A7"
expect allowed("A1", :at_least(5), "A6 A7") == "A4 A5 A6"

test "the sides of a border follow the channel" {
  reef = horseshoe()
  demand = Demand { fish: 0, cell: at("A3"), need: :own_side(patch(1, "A2")) }
  kept = reef.water.filter(home => demand.allows(reef, [reef.water, reef.water], home))
  expect names(kept) == "A3 A4 B4 C1 C2 C3 C4"
}

test "a fish that a dispute doesn't name has to be behind both that it does" {
  needs = demands_of(:dispute(at("A3"), 0, 2), 3).filter(it => it.fish == 1).map(it => it.need)
  expect needs == [:behind(0), :behind(2)]
}
