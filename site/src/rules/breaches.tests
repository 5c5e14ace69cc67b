import random
import ./depths { Depth, Dive }
import ./generator { generate }
import ./sketches { at, channel, patch, reef_of }
import ./survey { Plot, survey }

test "a border waits for both of its fish, and then any located fish can break it" {
  clue = Clue.border(patch(0, "A3"), patch(2, "A4"))
  expect not is_breached(channel(), [], clue)
  expect not is_breached(channel(), [patch(0, "A7"), patch(1, "A3")], clue)
  expect not is_breached(channel(), [patch(1, "A4"), patch(2, "A1")], clue)
  expect not is_breached(channel(), [patch(0, "A1"), patch(2, "A6")], clue)
  expect is_breached(channel(), [patch(0, "A1"), patch(2, "A5")], clue)
  expect is_breached(channel(), [patch(0, "A1"), patch(2, "A7")], clue)
  expect is_breached(channel(), [patch(0, "A1"), patch(1, "A5"), patch(2, "A6")], clue)
  expect not is_breached(channel(), [patch(0, "A1"), patch(1, "A7"), patch(2, "A6")], clue)
}

test "a dispute is broken if its fish don't tie, or if a third is as near" {
  pool = reef_of(". . . .\n. . . .\n. . . .")
  clue = Clue.dispute(at("B2"), 1, 3)
  expect not is_breached(pool, [patch(0, "B2"), patch(1, "A2")], clue)
  expect is_breached(pool, [patch(1, "A2"), patch(3, "B4")], clue)
  expect not is_breached(pool, [patch(0, "C4"), patch(1, "A2"), patch(3, "B3")], clue)
  expect is_breached(pool, [patch(0, "C2"), patch(1, "A2"), patch(3, "B3")], clue)
}

test "a size is broken by too few cells or the loss of its own, but not yet by too many" {
  located = [patch(0, "A1"), patch(2, "A5")]
  expect [3, 4, 5].map(size => is_breached(channel(), located, :garden(patch(2, "A7"), size)))
    == [false, false, true]
  expect is_breached(channel(), located, :garden(patch(2, "A3"), 4))
  expect not is_breached(channel(), located, :garden(patch(1, "A7"), 7))
}

test "two fish that are penciled into one cell tie for every cell" {
  located = [patch(0, "A2"), patch(1, "A2")]
  expect not is_breached(channel(), located, :dispute(at("A6"), 0, 1))
  expect is_breached(channel(), located, :border(patch(0, "A1"), patch(1, "A2")))
  expect is_breached(channel(), located, :garden(patch(0, "A2"), 1))
}

// Reads the clue off the gardens that the player is shown.
fn looks_broken(plots: [Plot], fish: [Fish], clue: Clue) -> Bool {
  match clue {
    :border(near, far) => fish.has(near.fish)
      and fish.has(far.fish)
      and not (is_shown(plots, near) and is_shown(plots, far))
    :dispute(cell, first, second) => fish.has(first)
      and fish.has(second)
      and not plots.any(it => it.cell == cell and it.tenure == :disputed([first, second]))
    :garden(own, size) => fish.has(own.fish)
      and (not is_shown(plots, own) or plots.count(it => it.tenure == :owned(own.fish)) < size)
  }
}

fn is_shown(plots: [Plot], own: Patch) -> Bool {
  plots.any(it => it.cell == own.cell and it.tenure == :owned(own.fish))
}

test "a breach agrees with the gardens that are shown, and locating more fish never mends one" {
  board = generate(Dive { depth: each(Depth.all), number: 77 })
  var rng = random.new(77)
  for _ in 0..200 {
    // Half of the fish are at home, so that many clues hold.
    homes = board.answer.map(home => {
      if rng.below(2) == 0 { home } else { board.reef.water[rng.below(board.reef.water.size)] }
    })

    fish = List.filled_by(homes.size, it => Fish(it)).filter(_ => rng.below(3) > 0)
    located = fish.map(it => Patch { fish: it, cell: homes[it] })
    plots = survey(board.reef, located)
    for clue in board.clues {
      expect is_breached(board.reef, located, clue) == looks_broken(plots, fish, clue)
      expect not (is_breached(board.reef, located, clue) and clue.holds(board.reef, homes))
    }
  }
}
