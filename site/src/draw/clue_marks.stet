import browser
import math { pi }
import ../rules/clues { Patch }
import ../rules/gardens { Fish }
import ../species { color_of }
import ./arrangement { Verdict }
import ./layout { Point, center_of }
import ./lettering { Lettering }
import ./shapes { Pen, disc, ink, line, outline, placed }
import ./tokens { Token }

pub fn draw_clue(pen: Pen, token: Token) {
  center = token.center
  match token.clue {
    :border(near, far) => draw_border(pen, center, near, far)
    :dispute(_, first, second) => draw_dispute(pen, center, first, second)
    :garden(patch, _) => draw_size(pen, center, patch.fish)
  }

  for label in token.labels() { Lettering.write(pen, label, ink) }
}

// A pulsing halo for the clue that the advice is about.
pub fn draw_spotlight(pen: Pen, token: Token, seconds: F64) {
  disc(pen, token.center, 34.0 + 2.0 * (seconds * 4.0).sin(), "rgb(255 255 255 / 0.35)")
  outline(pen, 2.0, "white")
}

pub fn draw_verdict(pen: Pen, verdict: Verdict) {
  (badge, is_kept) = (verdict.spot, verdict.is_kept)
  disc(pen, badge.center, badge.radius, if is_kept { "#5be58f" } else { "#ff5468" })
  outline(pen, 2.0, ink)
  placed(pen, badge.center, 0.0, () => {
    pen.line_width = 2.5
    pen.stroke(Path2D(if is_kept { "M-4.5 0L-1 4L4.5-3.5" } else { "M-4-4L4 4M4-4L-4 4" }))
  })
}

// A fence along the edge, with a lettered tab in each owner's cell.
fn draw_border(pen: Pen, center: Point, near: Patch, far: Patch) {
  for side in [near, far] {
    inward = (center_of(side.cell) - center).angle()
    placed(pen, center, inward, () => {
      pen.begin_path()
      pen.arc(0, -21, 8, -pi / 2.0, 0)
      pen.arc(11, 0, 12, -pi / 2.0, pi / 2.0)
      pen.arc(0, 21, 8, 0, pi / 2.0)
      pen.close_path()
      fill_token(pen, side.fish)
    })
  }
}

// A disc that's split between the two fish, with an equals sign across the join.
fn draw_dispute(pen: Pen, center: Point, first: Fish, second: Fish) {
  for (fish, side) in [(first, pi), (second, 0.0)] {
    pen.begin_path()
    pen.arc(center.x, center.y, 23, side - pi / 2.0, side + pi / 2.0)
    fill_token(pen, fish)
  }

  disc(pen, center, 7.0, ink)
  for y in [-2.0, 2.0] {
    line(pen, [center + Point { x: -3.2, y }, center + Point { x: 3.2, y }], 1.6, "white")
  }
}

fn draw_size(pen: Pen, center: Point, fish: Fish) {
  pen.begin_path()
  pen.round_rect(center.x - 20.0, center.y - 21.0, 40, 42, 9)
  fill_token(pen, fish)
}

fn fill_token(pen: Pen, fish: Fish) {
  pen.fill_style = color_of(fish)
  pen.fill()
  outline(pen, 2.5, ink)
}
