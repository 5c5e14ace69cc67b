import ./sketches { at, cells, channel, horseshoe, reef_of }

test "a cell goes to the nearest swimmer, and not to a fish that's just across the coral" {
  expect tenure(horseshoe(), cells("A1 B4"), at("C1")) == :owned(1)
}

test "a cell is disputed when its nearest fish tie, and counts for neither garden" {
  homes = cells("A1 A5")
  expect tenure(channel(), homes, at("A3")) == :disputed([0, 1])
  expect garden_size(channel(), homes, 0) == 2
  expect garden_size(channel(), homes, 1) == 4
}

test "a tie between fish that are farther away is no dispute" {
  expect tenure(channel(), cells("A1 A7 A3"), at("A4")) == :owned(2)
}

test "three fish can tie" {
  pool = reef_of(". . .\n. . .\n. . .")
  expect tenure(pool, cells("A2 B3 C2"), at("B2")) == :disputed([0, 1, 2])
}
