import ./sketches { at, channel, patch, three_in_a_row }

test "a fish is located once it has one home left, and not when it has none" {
  var marks = Notes {}
  for name in "A1 A2 A3 A5 A6".words() { marks.cross_out(patch(1, name)) }
  expect marks.home_of(channel(), 1) is none
  marks.cross_out(patch(1, "A7"))
  expect marks.home_of(channel(), 1) == at("A4")
  expect marks.home_of(channel(), 0) is none
  marks.cross_out(patch(1, "A4"))
  expect marks.home_of(channel(), 1) is none
}

test "placing a fish moves it, unless the cell is taken" {
  var marks = Notes { placed: [patch(0, "A1"), patch(1, "A2")] }
  marks.place(patch(0, "A3"))
  marks.place(patch(1, "A3"))
  expect marks.placed == [patch(0, "A3"), patch(1, "A2")]
}

test "a cross only sends away the fish that it's for" {
  var marks = Notes { placed: [patch(0, "A1"), patch(1, "A2")] }
  marks.cross_out(patch(0, "A1"))
  marks.cross_out(patch(0, "A2"))
  expect marks.placed == [patch(1, "A2")]
}

test "a reef is solved only with every fish at home" {
  var marks = Notes { placed: [patch(0, "A1"), patch(1, "A4")] }
  expect not marks.solves(three_in_a_row())
  marks.place(patch(2, "A6"))
  expect not marks.solves(three_in_a_row())
  marks.place(patch(2, "A7"))
  expect marks.solves(three_in_a_row())
}
