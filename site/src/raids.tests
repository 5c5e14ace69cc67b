import ./rules/depths { Depth, Dive }
import ./rules/generator { generate }
import ./rules/sketches

test "every owner chases a grazer out of its garden, without leaving it" {
  board = generate(Dive { depth: each(Depth.all), number: each(1, 2, 3, 28, 177) })
  for fish in 0..board.fish_count() {
    planned = raids_on(board, fish)
    expect not planned.is_empty()
    for raid in planned {
      expect is_inside(board, fish, raid, raid.grazer_at(charge_at))
      expect not is_inside(board, fish, raid, raid.grazer_at(return_at))
      expect raid.owner_at(0.0) == 0.0 and raid.owner_at(raid_seconds) == 0.0
      for tenth in 0..=75 {
        seconds = F64(tenth) / 10.0
        expect is_inside(board, fish, raid, raid.owner_at(seconds))
        expect raid.owner_at(seconds) < raid.grazer_at(seconds) < F64(raid.route.size - 1)
      }
    }
  }
}

fn is_inside(board: Puzzle, fish: Fish, raid: Raid, steps: F64) -> Bool {
  owns(board.reef, board.answer, fish, raid.route[steps.round().to_int_clamped()])
}

test "Sapphire's grazer keeps out of Lemon's home, and Humbug's out of its neighbors'" {
  (depth, number, fish, home, others) = each(
    (Depth.pool, 1, 1, "D6", "E4"),
    (Depth.pool, 28, 1, "D5", "B7"),
    (Depth.maze, 177, 3, "C2", "D4 E3"),
  )

  planned = raids_on(generate(Dive { depth, number }), fish)
  expect not planned.is_empty()
  for raid in planned {
    expect raid.route[0] == sketches.at(home)
    expect not raid.route.any(cell => sketches.cells(others).has(cell))
  }
}
