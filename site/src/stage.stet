// The reef's two canvases. The scenery is painted once, and what's above it on every frame.
import browser
import ./draw/clue_marks { draw_clue }
import ./draw/layout { Camera, Point }
import ./draw/scenery { draw_scenery }
import ./draw/shapes { Pen }
import ./game
import ./rules/depths { Dive }

pub view Stage() {
  <div class="stage">
    <canvas id="scenery" aria-hidden="true" on.mount={await keep_scenery(element)}></canvas>
    <canvas id="reef" role="img" aria-label="The reef" on.mount={await animate(element)}></canvas>
  </div>
}

fn keep_scenery(canvas: HTMLCanvasElement) {
  pen = canvas.get_context("2d") else return
  var painted: (Dive, Point)? = none
  loop {
    wanted = (game.dive, pixel_size(canvas))
    if painted != wanted {
      wipe(pen)
      draw_scenery(pen, game.dive, game.puzzle.reef)
      painted = wanted
    }

    _ = await Window.next_frame()
  }
}

fn animate(canvas: HTMLCanvasElement) {
  pen = canvas.get_context("2d") else return
  loop {
    _ = await Window.next_frame()
    wipe(pen)
    for clue in game.puzzle.clues { draw_clue(pen, clue) }
  }
}

fn pixel_size(canvas: HTMLCanvasElement) -> Point {
  Point { x: F64(canvas.client_width), y: F64(canvas.client_height) } * window.device_pixel_ratio
}

// Clears the canvas, matches it to the screen's pixels, and sets the pen to the picture's units.
fn wipe(pen: Pen) {
  canvas = pen.canvas
  size = pixel_size(canvas)
  (width, height) = (size.x.to_int_clamped(), size.y.to_int_clamped())
  if canvas.width != width { canvas.width = width }
  if canvas.height != height { canvas.height = height }
  pen.reset_transform()
  pen.clear_rect(0, 0, width, height)
  camera = Camera.fitting(game.dive.depth, size)
  pen.translate(camera.offset.x, camera.offset.y)
  pen.scale(camera.scale, camera.scale)
}
