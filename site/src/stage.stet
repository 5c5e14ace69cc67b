// The reef's two canvases. The scenery is painted once, and what's above it on every frame.
import browser
import ./double_click { is_second_half }
import ./draw/arrangement { arrange }
import ./draw/finale { draw_finale }
import ./draw/layout { Camera, Point }
import ./draw/print { Print }
import ./draw/scene { Scene, draw_scene }
import ./draw/scenery { draw_scenery }
import ./draw/shapes { Pen, clear }
import ./draw/timing { Timing }
import ./game
import ./keyboard
import ./narration { Narration }
import ./pointer
import ./raids { raids_on }
import ./rules/depths { Dive }
import ./rules/grid

// It follows the size of the reef on the screen.
var print = Print.fine

live arranged = arrange(
  game.puzzle.clues,
  game.located,
  game.broken,
  game.rings?.counts else [],
  @print,
  has_ticks: game.is_judged,
)

live picture = Scene {
  open: game.open,
  arrangement: @arranged,
  plots: game.plots,
  rings: game.rings,
  lit: game.puzzle.clues.filter(clue => clue == game.questioned or clue == game.rings?.clue),
  chosen: game.chosen,
  group_homes: game.group_homes,
  cursor: pointer.cursor,
}

live plans = List.filled_by(game.puzzle.fish_count(), fish => raids_on(game.puzzle, fish))

// The time of the first frame that showed the finished reef.
var finale_began_at: F64? = none

task rewind {
  restart on game.is_celebrating, game.dive

  @finale_began_at = none
}

pub view Stage() {
  <div class="stage">
    <canvas id="scenery" aria-hidden="true" on.mount={await keep_scenery(element)}></canvas>
    <canvas
      id="reef"
      role="application"
      tabindex="0"
      aria-label="The reef"
      on.mount={await animate(element)}
      on.keydown={keyboard.press_on_reef(event)}
      on.pointerdown={if not is_second_half(event) { pointer.down(event) }}
      on.pointermove={pointer.move(event)}
      on.pointerup={pointer.up(event)}
      on.pointercancel={pointer.interrupt(event)}
      on.contextmenu={event.prevent_default()}
      on.pointerleave={pointer.leave()}
    ></canvas>
    <Narration/>
  </div>
}

// The reef that the scenery shows, and at what size. It's none if the browser has wiped the canvas.
var painted: (Dive, Point)? = none

fn keep_scenery(canvas: HTMLCanvasElement) {
  pen = canvas.get_context("2d") else return
  canvas.on_contextrestored(_ => @painted = none)
  loop {
    wanted = (game.dive, pixel_size(canvas))
    if @painted != wanted {
      wipe(pen)
      board = grid.cells(game.dive.depth.columns, game.dive.depth.rows)
      draw_scenery(pen, board, game.puzzle.reef, game.dive.number)
      @painted = wanted
    }

    _ = await Window.next_frame()
  }
}

fn animate(canvas: HTMLCanvasElement) {
  pen = canvas.get_context("2d") else return
  loop {
    seconds = await Window.next_frame() / 1000.0
    @print = Print.at_scale(Camera.fitting(game.dive.depth, css_size(canvas)).scale)
    wipe(pen)
    draw_frame(pen, seconds)
  }
}

fn draw_frame(pen: Pen, seconds: F64) {
  if game.is_celebrating {
    start = @finale_began_at else seconds
    @finale_began_at = start
    draw_finale(
      pen,
      @arranged.tokens,
      game.plots,
      @plans,
      Timing.of_frame(seconds, began_at: start),
    )
  } else {
    start = game.start_rings(seconds)
    draw_scene(pen, game.puzzle, @picture, Timing.of_frame(seconds, began_at: start))
  }
}

fn css_size(canvas: HTMLCanvasElement) -> Point {
  Point { x: F64(canvas.client_width), y: F64(canvas.client_height) }
}

fn pixel_size(canvas: HTMLCanvasElement) -> Point { css_size(canvas) * window.device_pixel_ratio }

// Clears the canvas, matches it to the screen's pixels, and sets the pen to the picture's units.
fn wipe(pen: Pen) {
  size = pixel_size(pen.canvas)
  clear(pen, size)
  camera = Camera.fitting(game.dive.depth, size)
  pen.translate(camera.offset.x, camera.offset.y)
  pen.scale(camera.scale, camera.scale)
}
