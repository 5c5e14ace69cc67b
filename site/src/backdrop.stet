import browser
import ./draw/layout { Point }
import ./draw/sea { draw_sea }
import ./draw/shapes { clear }
import ./draw/timing { Timing }

pub view Backdrop() {
  <canvas class="backdrop" aria-hidden="true" on.mount={await drift(element)}></canvas>
}

// It's meant to look far away, so it isn't sharpened for dense screens.
fn drift(canvas: HTMLCanvasElement) {
  pen = canvas.get_context("2d") else return
  loop {
    seconds = await Window.next_frame() / 1000.0
    size = Point { x: F64(canvas.client_width), y: F64(canvas.client_height) }
    clear(pen, size)
    draw_sea(pen, size, Timing.of_frame(seconds).seconds_at_sea())
  }
}
