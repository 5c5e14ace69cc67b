import ./grid
import ./sketches { at, horseshoe, names, water_of }

fn neighbors(name: Str) -> Text {
  names(grid.cells(11, 9).filter(cell => touches(at(name), cell)))
}

test "a cell touches six others, and rows don't wrap around" {
  expect neighbors("B2") == "A2 A3 B1 B3 C2 C3"
  expect neighbors("C2") == "B1 B2 C1 C3 D1 D2"
  expect neighbors("B11") == "A11 B10 C11"
}

test "a swim goes around the coral" {
  reef = horseshoe()
  expect reef.water.map(cell => reef.steps(at("A1"), cell)) == [0, 1, 2, 3, 4, 8, 7, 6, 5]
  expect names(reef.route(at("A3"), at("C3"))) == "A3 A4 B4 C4 C3"
}

test "water that coral splits in two isn't a reef" { expect Reef.of(water_of(". . # .")) is none }

test "with no coral, steps follow the formula for a honeycomb" {
  reef = Reef.of(grid.cells(11, 9)) else panic("open water is a reef")
  for from in reef.water {
    for to in reef.water {
      down = (grid.row_of(from) - grid.row_of(to)).abs()
      across = (grid.half_column_of(from) - grid.half_column_of(to)).abs()
      expect reef.steps(from, to) == down + max(0, across - down) / 2
    }
  }
}
