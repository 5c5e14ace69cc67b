// The reef's two canvases. The scenery is painted once, and what's above it on every frame.
import browser
import ./draw/layout { Camera, Point }
import ./draw/scene { Scene, draw_scene }
import ./draw/scenery { draw_scenery }
import ./draw/shapes { Pen }
import ./game
import ./pointer
import ./rules/depths { Dive }

live picture = Scene {
  open: game.open,
  located: game.located,
  plots: game.plots,
  broken: if game.is_judged { game.broken } else { none },
  lesson: game.overlay,
  chosen: game.chosen,
  cursor: pointer.cursor,
}

// The time of the first frame that showed the current rings.
var began_at: F64? = none

task rewind {
  restart on game.overlay

  @began_at = none
}

pub view Stage() {
  <div class="stage">
    <canvas id="scenery" aria-hidden="true" on.mount={await keep_scenery(element)}></canvas>
    <canvas
      id="reef"
      role="img"
      aria-label="The reef"
      on.mount={await animate(element)}
      on.pointerdown={pointer.press(event)}
      on.pointermove={pointer.move(event)}
      on.pointerup={pointer.release(event)}
      on.pointercancel={pointer.cancel(event)}
      on.contextmenu={event.prevent_default()}
      on.pointerleave={pointer.leave()}
    ></canvas>
  </div>
}

fn keep_scenery(canvas: HTMLCanvasElement) {
  pen = canvas.get_context("2d") else return
  var painted: (Dive, Point)? = none
  loop {
    wanted = (game.dive, pixel_size(canvas))
    if painted != wanted {
      wipe(pen)
      draw_scenery(pen, game.dive, game.puzzle.reef)
      painted = wanted
    }

    _ = await Window.next_frame()
  }
}

fn animate(canvas: HTMLCanvasElement) {
  pen = canvas.get_context("2d") else return
  loop {
    seconds = await Window.next_frame() / 1000.0
    start = @began_at else seconds
    @began_at = start
    wipe(pen)
    draw_scene(pen, game.puzzle, @picture, seconds, seconds - start)
  }
}

fn pixel_size(canvas: HTMLCanvasElement) -> Point {
  Point { x: F64(canvas.client_width), y: F64(canvas.client_height) } * window.device_pixel_ratio
}

// Clears the canvas, matches it to the screen's pixels, and sets the pen to the picture's units.
fn wipe(pen: Pen) {
  canvas = pen.canvas
  size = pixel_size(canvas)
  (width, height) = (size.x.to_int_clamped(), size.y.to_int_clamped())
  if canvas.width != width { canvas.width = width }
  if canvas.height != height { canvas.height = height }
  pen.reset_transform()
  pen.clear_rect(0, 0, width, height)
  camera = Camera.fitting(game.dive.depth, size)
  pen.translate(camera.offset.x, camera.offset.y)
  pen.scale(camera.scale, camera.scale)
}
