import browser
import math { pi }
import ../rules/gardens { Fish }
import ../species { color_of }
import ./layout { Point }
import ./lettering { Lettering }
import ./shapes { Pen, disc, ink, line, outline, placed, trace_spot }
import ./spots { Spot }
import ./tokens { Token, fence_radius, fence_reach }
import ./verdicts { Verdict }

pub fn draw_clue(pen: Pen, token: Token) {
  match token.clue {
    :border(near, far) => draw_border(pen, token, [near.fish, far.fish])
    :dispute(_, first, second) => draw_dispute(pen, token.body()[0], first, second)
    :garden(patch, _) => draw_size(pen, token.body()[0], patch.fish)
  }

  for label in token.labels() { Lettering.write(pen, label, ink) }
}

// A pulsing halo for a clue that's being looked at.
pub fn draw_spotlight(pen: Pen, token: Token, seconds: F64) {
  size = token.print.between(34.0, 40.0) + 2.0 * (seconds * 4.0).sin()
  disc(pen, token.center, size, "rgb(255 255 255 / 0.35)")
  outline(pen, 2.0, "white")
}

pub fn draw_verdict(pen: Pen, verdict: Verdict) {
  (badge, is_kept) = (verdict.spot, verdict.is_kept)
  disc(pen, badge.center, badge.radius, if is_kept { "#5be58f" } else { "#ff5468" })
  outline(pen, 2.0, ink)
  placed(pen, badge.center, 0.0, () => {
    pen.line_width = 2.5
    pen.stroke(Path2D(if is_kept { "M-4.5 0L-1 4L4.5-3.5" } else { "M-4-4L4 4M4-4L-4 4" }))
  })
}

// A fence along the edge, with a lettered tab in each owner's cell.
fn draw_border(pen: Pen, token: Token, owners: [Fish]) {
  for side, tab in token.body() {
    inward = tab.center - token.center
    placed(pen, token.center, inward.angle(), () => {
      pen.begin_path()
      pen.arc(0, -fence_reach, fence_radius, -pi / 2.0, 0)
      pen.arc(inward.length(), 0, tab.radius, -pi / 2.0, pi / 2.0)
      pen.arc(0, fence_reach, fence_radius, 0, pi / 2.0)
      pen.close_path()
      fill_token(pen, owners[side])
    })
  }
}

// A disc that's split between the two fish, with an equals sign across the join.
fn draw_dispute(pen: Pen, body: Spot, first: Fish, second: Fish) {
  center = body.center
  for (fish, side) in [(first, pi), (second, 0.0)] {
    placed(pen, center, side, () => {
      pen.begin_path()
      pen.move_to(0, -body.radius)
      pen.arc(body.core.x, 0, body.radius, -pi / 2.0, pi / 2.0)
      pen.line_to(0, body.radius)
      fill_token(pen, fish)
    })
  }

  disc(pen, center, 7.0, ink)
  for y in [-2.0, 2.0] {
    line(pen, [center + Point { x: -3.2, y }, center + Point { x: 3.2, y }], 1.6, "white")
  }
}

fn draw_size(pen: Pen, body: Spot, fish: Fish) {
  trace_spot(pen, body)
  fill_token(pen, fish)
}

fn fill_token(pen: Pen, fish: Fish) {
  pen.fill_style = color_of(fish)
  pen.fill()
  outline(pen, 2.5, ink)
}
