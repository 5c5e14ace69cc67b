// Small pictures for the page's controls, which are painted just as they are on the reef.
import browser
import ./draw/clue_marks { draw_clue }
import ./draw/example { draw_example }
import ./draw/fish { Pose, draw_damselfish }
import ./draw/layout { Point }
import ./draw/print { Print }
import ./draw/tokens { Token }
import ./rules/clues { Clue }
import ./rules/gardens { Fish }

pub view FishPicture(fish: Fish) {
  <canvas
    class="fish-picture"
    width="160"
    height="120"
    aria-hidden="true"
    on.mount={keep_painted(element, :fish(fish))}
  ></canvas>
}

pub view CluePicture(clue: Clue) {
  <canvas
    class="clue-picture"
    width="128"
    height="128"
    aria-hidden="true"
    on.mount={keep_painted(element, :clue(clue))}
  ></canvas>
}

pub view ExamplePicture() {
  <canvas
    class="example-picture"
    width="1400"
    height="600"
    role="img"
    aria-label="A solved reef, with each cell’s steps from its nearest fish"
    on.mount={keep_painted(element, :example)}
  ></canvas>
}

type Subject = fish(Fish) | clue(Clue) | example

// A browser hands a canvas back blank after it has lost the GPU.
fn keep_painted(canvas: HTMLCanvasElement, subject: Subject) {
  paint(canvas, subject)
  canvas.on_contextrestored(_ => paint(canvas, subject))
}

fn paint(canvas: HTMLCanvasElement, subject: Subject) {
  pen = canvas.get_context("2d") else return
  match subject {
    :fish(fish) => draw_damselfish(pen, fish, Pose { at: Point { x: 86.0, y: 60.0 }, size: 2.1 })
    :clue(clue) => {
      pen.scale(2, 2)
      token = Token.of(clue, :fine)
      pen.translate(32.0 - token.center.x, 32.0 - token.center.y)
      draw_clue(pen, token)
    }
    :example => {
      pen.scale(2, 2)
      pen.translate(25, 25)
      draw_example(pen, Print.at_scale(2.0 * F64(canvas.client_width) / F64(canvas.width)))
    }
  }
}
