import ./rules/sketches { at, horseshoe }

fn numbers(shown: Lesson) -> Text {
  shown.counts.map(count => "{grid.name_of(count.cell)}={count.steps}").join(" ")
}

test "measuring numbers every cell of water" {
  expect numbers(measuring(horseshoe(), at("A3"))) == "A1=2 A2=1 A3=0 A4=1 B4=2 C1=6 C2=5 C3=4 C4=3"
}
