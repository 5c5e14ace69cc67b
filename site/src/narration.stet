// What the canvas shows, in words, for a screen reader.
import ./game
import ./pointer
import ./rules/clues { Clue }
import ./rules/grid { Cell }
import ./species { name_of }
import ./words { describe }

pub view Narration() {
  <div class="sr-only">
    <ul aria-label="Clues">
      for index, clue in game.puzzle.clues key index { <li>{locate(clue)}</li> }
    </ul>
    <p id="cursor" aria-live="polite">
      if pointer.cursor is some(cell) { "{grid.name_of(cell)}: {contents(cell).join(", ")}" }
    </p>
  </div>
}

fn locate(clue: Clue) -> Text {
  "{clue.cells().map(cell => grid.name_of(cell)).join(" and ")}: {describe(clue)}"
}

fn contents(cell: Cell) -> List<Text> {
  if not game.puzzle.reef.water.has(cell) { return ["coral"] }
  mark = if game.open[game.chosen].has(cell) { "open" } else { "crossed out" }
  var parts: List<Text> = ["{mark} for {name_of(game.chosen)}"]
  for home in game.located {
    if home.cell == cell { parts.push("{name_of(home.fish)} is here") }
  }

  parts
}
