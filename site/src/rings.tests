import ./rules/demands { Need }
import ./rules/sketches { at, channel, hint_about, horseshoe, names, patch }

fn numbers(shown: Rings) -> Text {
  shown.counts.map(count => "{grid.name_of(count.cell)}={count.steps}").join(" ")
}

test "measuring numbers every cell of water" {
  expect numbers(measuring(horseshoe(), at("A3"))) == "A1=2 A2=1 A3=0 A4=1 B4=2 C1=6 C2=5 C3=4 C4=3"
}

fn drawn(cell: Str, need: Need, ruled_out: Str) -> Rings {
  illustrating(channel(), hint_about(cell, need, ruled_out)) else panic("it has rings")
}

test "a hint numbers each fish's homes by the steps to that fish's own cell" {
  shown = drawn("A4", :level_with(patch(1, "A5")), "A1 A3")
  expect numbers(shown) == "A1=3 A2=2 A3=1 A5=0 A7=2"
  expect shown.counts.map(count => count.color == color_of(0)) == [true, true, true, false, false]
  expect numbers(drawn("A4", :ahead_of(1), "A1")) == "A1=3 A2=2 A3=1 A5=1 A7=3"
}

test "a home on the wrong side of a border shows its steps to both sides" {
  expect numbers(drawn("A2", :own_side(patch(1, "A3")), "A3")) == "A1=1 A2=0 A3=1 A3=0"
}

test "a hint about a size shades the garden that it counts" {
  expect names(drawn("A1", :at_most(2), "A3").shaded) == "A1 A2 A3"
  expect names(drawn("A1", :at_least(4), "A1").shaded) == "A1 A2 A3"
}
