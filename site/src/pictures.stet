// Small pictures for the page's controls, which are painted just as they are on the reef.
import browser
import ./draw/fish { Pose, draw_damselfish }
import ./draw/layout { Point }
import ./rules/gardens { Fish }

pub view FishPicture(fish: Fish) {
  <canvas
    class="fish-picture"
    width="160"
    height="120"
    aria-hidden="true"
    on.mount={paint_fish(element, fish)}
  ></canvas>
}

fn paint_fish(canvas: HTMLCanvasElement, fish: Fish) {
  pen = canvas.get_context("2d") else return
  draw_damselfish(pen, fish, Pose { at: Point { x: 86.0, y: 60.0 }, size: 2.1 })
}
