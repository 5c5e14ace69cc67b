import ./depths { Dive }
import ./generator { generate }
import ./sketches { at, horseshoe, names, patch }

test "a fish's distances go around the coral, and leave out only its own crosses" {
  marks = Notes {
    crossed: [patch(0, "A1"), patch(0, "A2"), patch(0, "C3"), patch(1, "C1")],
    placed: [patch(0, "A4"), patch(1, "C2")],
  }

  expect distances_left(horseshoe(), marks, 0, at("A3")) == [0, 1, 2, 6, 5, 3]
}

fn in_first_pool(group: Group) -> Text { names(group.homes(generate(Dive {}).reef, Notes {}, 0)) }

expect in_first_pool(:or_more(6, at("A3"))) == "A6 A7 B7 D7 E7 F4 F5 F6 F7"
expect in_first_pool(:exactly(2, at("A3"))) == "A1 B1 B4 C2 C3"
expect in_first_pool(:or_fewer(1, at("A3"))) == "A2 A3 A4 B2"
expect in_first_pool(:nearer(at("E6"), at("E5"))) == "A6 A7 B7 C7 D6 D7 E6 E7 F6 F7"
expect in_first_pool(:equally_far(at("E5"), at("E6"))) == "A2 A3 A4 B4 C5 C6 D5 F5"

test "a group only takes back its own fish, and only from a home that was left" {
  placed = [patch(0, "A1"), patch(1, "A2")]
  group = Group.or_fewer(2, at("A1"))
  var marks = Notes { placed }
  group.cross_out(horseshoe(), edit marks, 0)
  expect marks
    == Notes { crossed: [patch(0, "A1"), patch(0, "A2"), patch(0, "A3")], placed: [patch(1, "A2")] }

  // A fish can be placed on its own cross.
  marks = Notes { crossed: [patch(0, "A1")], placed }
  group.cross_out(horseshoe(), edit marks, 0)
  expect marks.placed == placed and marks.crossed.size == 3
}
