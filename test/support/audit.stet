// Goes through the published reefs, to check what can't be proved of them.
import crc
import parallel
import /site/src/raids { raids_on }
import /site/src/rules/clues { Clue }
import /site/src/rules/depths { Depth, Dive, ReefNumber }
import /site/src/rules/generator { generate }
import /site/src/rules/grid { Cell }
import /site/src/rules/hints { give_hint }
import /site/src/rules/notes { Notes }
import /site/src/rules/puzzle { Puzzle }
import ./crowding { Fault, check_every_crowd }

// Checks a depth's reefs from 1 to `last`, and prints what's wrong. Links and saved marks only name
// a reef, so if their checksum isn't the one that was `published`, it's the code that's wrong.
pub fn passes(depth: Depth, last: ReefNumber, published: u32) -> Bool {
  reports = parallel.filled_by(last, index => {
    board = generate(Dive { depth, number: index + 1 })
    (spelled_out(board), first_fault(board))
  })

  var checksum: u32 = 0
  for index, (spelling, fault) in reports {
    checksum = crc.crc32(checksum, spelling)
    if fault is some(words) { Console.print("{depth.title} {index + 1}: {words}") }
  }

  if checksum != published {
    Console.print("{depth.title} 1 to {last}: a reef has changed, and their checksum is {checksum}")
  }

  checksum == published and reports.all(((_, fault)) => fault is none)
}

fn first_fault(board: Puzzle) -> Text? {
  {
    check_playable(board)
    check_every_crowd(board)
  } catch Fault(fault) {
    return fault.words
  }

  none
}

fn check_playable(board: Puzzle) {
  if board.clues.any(clue => clue.cells().any(cell => board.answer.has(cell))) {
    fail Fault { words: "a clue is on a home" }
  }

  if board.clues.any(clue => clue.cells().any(cell => not board.reef.water.has(cell))) {
    fail Fault { words: "a clue is on coral" }
  }

  for fish in 0..board.fish_count() {
    planned = raids_on(board, fish)
    if planned.is_empty() { fail Fault { words: "a fish has no grazer to chase" } }
    if planned.any(raid => raid.edge == 0) {
      fail Fault { words: "a grazer never gets into the garden" }
    }

    if planned.any(raid => raid.route[1..].any(cell => board.answer.has(cell))) {
      fail Fault { words: "a grazer is in a home" }
    }
  }

  if not is_finished_by_hints(board) { fail Fault { words: "hints don't finish it" } }
}

fn is_finished_by_hints(board: Puzzle) -> Bool {
  var marks = Notes {}
  for _ in 0..board.fish_count() * board.reef.water.size {
    if give_hint(board, edit marks) is none { break }
  }

  marks.solves(board)
}

fn spelled_out(board: Puzzle) -> Text {
  "{names(board.reef.water)}; {board.clues.map(spelled_clue).join(", ")}; {names(board.answer)}\n"
}

fn spelled_clue(clue: Clue) -> Text {
  match clue {
    :border(near, far) => "border {names([near.cell, far.cell])} {near.fish} {far.fish}"
    :dispute(cell, first, second) => "dispute {names([cell])} {first} {second}"
    :garden(patch, size) => "garden {names([patch.cell])} {patch.fish} {size}"
  }
}

fn names(cells: [Cell]) -> Text { cells.map(grid.name_of).join(" ") }
