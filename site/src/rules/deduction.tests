import ./sketches { at, channel, names, patch }

const border = Clue.border(patch(0, "A2"), patch(1, "A3"))

fn narrowed(clues: [Clue], fish_count: Size) -> List<Text> {
  narrow(channel(), clues, fish_count).map(homes => names(homes))
}

test "a border keeps each fish on its side, and no farther off than the other can be" {
  expect narrowed([border], 2) == ["A1 A2", "A3 A4"]
}

test "what one clue rules out lets another rule out more" {
  expect narrowed([border, :border(patch(1, "A5"), patch(2, "A6"))], 3) == ["A1", "A4", "A7"]
}

test "a home stays open unless a clue is against it" {
  shown: List<Clue> = [:dispute(at("A6"), 1, 2), :border(patch(0, "A3"), patch(1, "A4"))]

  // Neither clue stops two fish from sharing A6, so that isn't ruled out.
  expect narrowed(shown, 3) == ["A1 A2", "A5 A6", "A6 A7"]
}

test "a border first rules out its wrong sides, and a home that the rival cannot match" {
  reef = channel()
  found = deductions(reef, [border], [reef.water, reef.water])
  expect found.map(it => (it.demand.fish, names(it.ruled_out)))
    == [(0, "A3 A4 A5 A6 A7"), (0, "A7"), (1, "A1 A2")]
}
