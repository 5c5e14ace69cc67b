// Everything that's painted over the scenery, from the bottom layer up.
import ../lesson { Lesson }
import ../rules/clues { Clue, Patch }
import ../rules/gardens { Fish }
import ../rules/grid { Cell }
import ../rules/puzzle { Puzzle }
import ../rules/survey { Plot }
import ../species { color_of }
import ./clue_marks { draw_clue, draw_spotlight, draw_verdict }
import ./fish { draw_damselfish, hovering }
import ./garden_marks { draw_plot }
import ./layout { center_of }
import ./pencil_marks { draw_crosses, draw_dots }
import ./rings { draw_counts, draw_rings }
import ./scenery { tile_size }
import ./shapes { Pen, outline, trace_hexagon }
import ./spots { covered_cells, labels_of }

pub data Scene {
  // The homes that each fish has left.
  open: List<List<Cell>>,
  located: List<Patch>,
  plots: List<Plot>,
  // This is none until the clues can be judged.
  broken: List<Clue>?,
  lesson: Lesson?,
  // The clue that the advice is about.
  lit: Clue?,
  chosen: Fish,
  cursor: Cell?,
}

// `seconds` keeps time for the fish, and `age` is how long the lesson has been showing.
pub fn draw_scene(pen: Pen, puzzle: Puzzle, scene: Scene, seconds: F64, age: F64) {
  draw_crosses(pen, puzzle.reef, scene.chosen, scene.open[scene.chosen])
  for plot in scene.plots { draw_plot(pen, plot, scene.plots) }
  if scene.lesson is some(lesson) { draw_rings(pen, puzzle.reef, lesson, age) }
  draw_dots(pen, puzzle.reef, scene.open)
  if scene.cursor is some(cell) {
    trace_hexagon(pen, center_of(cell), tile_size - 1.0)
    outline(pen, 3.0, color_of(scene.chosen))
  }

  for home in scene.located {
    draw_damselfish(pen, home.fish, hovering(home.fish, center_of(home.cell), seconds))
  }

  if scene.lit is some(clue) { draw_spotlight(pen, clue, seconds) }

  // Clues go on top, so that no fish can hide one.
  for clue in puzzle.clues { draw_clue(pen, clue) }
  labels = puzzle.clues.flat_map(labels_of)
  if scene.broken is some(broken) {
    for clue in puzzle.clues { draw_verdict(pen, clue, not broken.has(clue), labels) }
  }

  if scene.lesson is some(lesson) {
    covered = covered_cells(puzzle.clues, scene.located)
    draw_counts(pen, puzzle.reef, lesson.counts, covered, labels, age)
  }
}
