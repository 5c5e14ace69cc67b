import random
import ./depths { Depth, Dive }
import ./generator { generate }
import ./sketches { at, names, patch, three_in_a_row }

test "the first hint crosses out the wrong side of a border" {
  board = three_in_a_row()
  var marks = Notes {}
  expect give_hint(board, edit marks) is some(:ruled_out(_, _))
  expect names(marks.open_homes(board.reef, 0)) == "A1 A2"
  expect marks.crossed.size == 5
}

test "a wrong cross is rubbed out along with the rest of its ring" {
  var marks = Notes { crossed: [patch(1, "A4"), patch(1, "A2"), patch(1, "A7"), patch(0, "A4")] }
  expect give_hint(three_in_a_row(), edit marks) == :reopened(1, at("A3"), 1)
  expect marks.crossed == [patch(1, "A7"), patch(0, "A4")]
}

test "a fish that was placed on its own cross is lifted" {
  var marks = Notes { crossed: [patch(1, "A2")], placed: [patch(1, "A2")] }
  expect give_hint(three_in_a_row(), edit marks) == :lifted(1)
  expect marks.placed.is_empty()
}

test "a hint turns first to a fish that isn't placed, whether or not the others are right" {
  var marks = Notes { placed: [patch(0, each("A1", "A2")), patch(1, "A4")] }
  expect give_hint(three_in_a_row(), edit marks)?.fish() == 2
  hint_to_the_end(three_in_a_row(), edit marks)
}

fn hint_to_the_end(board: Puzzle, edit marks: Notes) {
  for _ in 0..200 {
    if marks.solves(board) { break }
    expect give_hint(board, edit marks) is not none
  }

  expect marks.solves(board)
  expect give_hint(board, edit marks) is none
}

test "hints finish a reef, from a clean start or from any mess of wrong marks" {
  number = each(1..=6)
  board = generate(Dive { depth: each(Depth.all), number })
  var rng = random.new(number)
  for scribbles in [0, 5, 40, 400] {
    var marks = Notes {}
    for _ in 0..scribbles {
      cell = board.reef.water[rng.below(board.reef.water.size)]
      scribble = Patch { fish: rng.below(board.fish_count()), cell }
      if rng.chance(0.2) { marks.place(scribble) } else { marks.cross_out(scribble) }
    }

    hint_to_the_end(board, edit marks)
  }
}
