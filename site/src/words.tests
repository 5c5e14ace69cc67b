import ./rings { illustrating }
import ./rules/demands { Need }
import ./rules/depths { Dive }
import ./rules/generator { generate }
import ./rules/hints { give_hint }
import ./rules/notes { Notes }
import ./rules/sketches { channel, hint_about, patch }

expect steps_text([1, 1]) == "1 step"
expect steps_text([2, 1]) == "1 or 2 steps"
expect steps_text([8, 3, 0, 5, 4, 3]) == "0, 3 to 5 or 8 steps"
expect reach_text([]) == "no homes left"

fn said(cell: Str, need: Need, ruled_out: Str) -> Text {
  explain(channel(), hint_about(cell, need, ruled_out)).detail
}

test "a hint quotes the rival's distances" {
  expect said("A4", :level_with(patch(1, "A4")), "A2")
    .contains("tie for this cell. For Sapphire that can only be 1 or 3 steps,")
  expect said("A4", :level_with(patch(1, "A5")), "A1 A3")
    .contains("this border. For Sapphire that can only be 0 or 2 steps,")
  expect said("A4", :ahead_of(1), "A1").ends_with("at most 3 steps. The red home is too far.")
  expect said("A4", :behind(1), "A3").ends_with("at least 1 step. The red home is too close.")
}

test "a hint counts the garden that a home would have" {
  expect said("A1", :at_most(2), "A3").ends_with("at least the 3 that are shaded.")
  expect said("A1", :at_least(4), "A1").ends_with("which is 3 cells.")
}

test "hints finish a reef from any saved marks, each with its words" (dive: Dive, saved: Notes) {
  board = generate(dive)
  var marks = copy saved
  while give_hint(board, edit marks) is some(hint) {
    expect explain(board.reef, hint).title.contains(name_of(hint.fish()))
    expect (illustrating(board.reef, hint) is none) == (hint is :lifted(_))
  }

  expect marks.solves(board)
}
