import ./sketches { at, horseshoe, patch }

test "a fish's distances go around the coral, and leave out only its own crosses" {
  marks = Notes {
    crossed: [patch(0, "A1"), patch(0, "A2"), patch(0, "C3"), patch(1, "C1")],
    placed: [patch(0, "A4"), patch(1, "C2")],
  }

  expect distances_left(horseshoe(), marks, 0, at("A3")) == [0, 1, 2, 6, 5, 3]
}
