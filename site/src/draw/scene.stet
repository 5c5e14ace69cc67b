// Everything that's painted over the scenery, from the bottom layer up.
import ../rings { Rings }
import ../rules/clues { Clue }
import ../rules/gardens { Fish }
import ../rules/grid { Cell }
import ../rules/puzzle { Puzzle }
import ../rules/survey { Plot }
import ../species { color_of }
import ./arrangement { Arrangement }
import ./clue_marks { draw_clue, draw_spotlight, draw_verdict }
import ./fish { Pose, draw_damselfish, hovering }
import ./garden_marks { draw_plot }
import ./layout { center_of }
import ./pencil_marks { draw_crosses, draw_dots, draw_group }
import ./ring_marks { draw_numbers, draw_rings }
import ./scenery { tile_size }
import ./shapes { Pen, outline, trace_hexagon }
import ./timing { Timing }

pub data Scene {
  // The homes that each fish has left.
  open: List<List<Cell>>,
  arrangement: Arrangement,
  plots: List<Plot>,
  rings: Rings?,
  // The clue that the advice is about, and the border that's being measured.
  lit: List<Clue>,
  chosen: Fish,
  // Its homes in the group that the player is looking at.
  group_homes: List<Cell>,
  cursor: Cell?,
}

pub fn draw_scene(pen: Pen, puzzle: Puzzle, scene: Scene, timing: Timing) {
  (seconds, age) = (timing.seconds(), timing.age())
  draw_crosses(pen, puzzle.reef, scene.chosen, scene.open[scene.chosen])
  for plot in scene.plots { draw_plot(pen, plot, scene.plots) }
  if scene.rings is some(rings) { draw_rings(pen, puzzle.reef, rings, age) }
  draw_group(pen, scene.chosen, scene.group_homes)
  draw_dots(pen, puzzle.reef, scene.open)
  if scene.cursor is some(cell) {
    trace_hexagon(pen, center_of(cell), tile_size - 1.0)
    outline(pen, 3.0, color_of(scene.chosen))
  }

  plan = scene.arrangement
  for token in plan.tokens {
    if scene.lit.has(token.clue) { draw_spotlight(pen, token, seconds) }
  }

  draw_arrangement(pen, plan, seconds, age)
}

// Clues go over the fish, so that no fin can hide one.
pub fn draw_arrangement(pen: Pen, plan: Arrangement, seconds: F64, age: F64) {
  for it in plan.swimmers {
    draw_damselfish(pen, it.fish, Pose { ..hovering(it.fish, it.center, seconds), size: it.size })
  }

  for token in plan.tokens { draw_clue(pen, token) }
  for verdict in plan.verdicts { draw_verdict(pen, verdict) }
  draw_numbers(pen, plan.numbers, age)
}
