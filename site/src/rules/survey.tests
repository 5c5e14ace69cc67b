import ./sketches { channel, patch }

expect survey(channel(), []) == []

test "fish that are still hidden get no cells" {
  plots = survey(channel(), [patch(1, "A1"), patch(3, "A3")])
  expect plots[..4].map(plot => plot.tenure) == [:owned(1), :disputed([1, 3]), :owned(3), :owned(3)]
  expect plots.map(plot => plot.steps) == [0, 1, 0, 1, 2, 3, 4]
}
