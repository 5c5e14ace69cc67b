// What the canvas shows, in words, for a screen reader.
import ./game
import ./measurement { Measurement }
import ./pointer
import ./rules/clues { Clue }
import ./rules/grid { Cell }
import ./rules/groups { Group }
import ./species { name_of }
import ./words { describe, group_text, origin_name, steps_text }

pub view Narration() {
  <div class="sr-only">
    <ul aria-label="Clues">
      for index, clue in game.puzzle.clues key index { <li>{locate(clue)}</li> }
    </ul>
    <p id="cursor" aria-live="polite">
      if pointer.cursor is some(cell) { "{grid.name_of(cell)}: {contents(cell).join(", ")}" }
    </p>
    <p id="origins" aria-live="polite">
      if game.measured is some(measured) { "Measuring from {origins_of(measured)}." }
    </p>
    <p id="group" aria-live="polite" aria-atomic="true">
      if game.measured is some(measured) and measured.group() is some(group) {
        "{spell_out(measured, group)}"
      }
    </p>
  </div>
}

fn locate(clue: Clue) -> Text {
  "{clue.cells().map(cell => grid.name_of(cell)).join(" and ")}: {describe(clue)}"
}

fn origins_of(measured: Measurement) -> Text {
  measured.origins().map(it => "{origin_name(measured, it)} in {grid.name_of(it)}").join(" and ")
}

fn spell_out(measured: Measurement, group: Group) -> Text {
  (name, homes, words) = (name_of(game.chosen), game.group_homes, group_text(measured, group))
  if homes.is_empty() { return "No homes for {name}, {words}." }
  "{homes.size.with_noun("home", "homes")} for {name}, {words}: {homes.map(grid.name_of).join(", ")}."
}

fn contents(cell: Cell) -> List<Text> {
  if not game.puzzle.reef.water.has(cell) { return ["coral"] }
  mark = if game.open[game.chosen].has(cell) { "open" } else { "crossed out" }
  var parts: List<Text> = ["{mark} for {name_of(game.chosen)}"]
  for home in game.located {
    if home.cell == cell { parts.push("{name_of(home.fish)} is here") }
  }

  measured = game.measured else return parts
  for origin in measured.origins() {
    steps = game.puzzle.reef.steps(cell, origin)
    parts.push("{steps_text([steps])} from {origin_name(measured, origin)}")
  }

  if game.group_homes.has(cell) { parts.push("in the group") }
  parts
}
