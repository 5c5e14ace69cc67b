// The open water behind the page, with sunbeams, a distant school and rising bubbles.
import browser
import math { tau }
import random { Rng }
import ./layout { Point }
import ./shapes { Pen, disc, outline, placed }

pub fn draw_sea(pen: Pen, size: Point, seconds: F64) {
  // The seed is the same on every frame, so that each thing keeps its own course.
  var rng = random.new(1)
  for beam in 0..7 {
    draw_sunbeam(pen, size, (F64(beam) + rng.float()) / 7.0, seconds)
  }

  for _ in 0..26 { draw_passerby(pen, size, seconds, edit rng) }
  for _ in 0..24 { draw_bubble(pen, size, seconds, edit rng) }
}

fn draw_sunbeam(pen: Pen, size: Point, across: F64, seconds: F64) {
  phase = seconds * 0.35 + across * 40.0
  light = pen.create_linear_gradient(0, 0, 0, size.y)
  light.add_color_stop(0, "rgb(160 255 240 / {0.045 + 0.03 * phase.sin()})")
  light.add_color_stop(1, "rgb(160 255 240 / 0)")
  top = across * size.x + 14.0 * phase.cos()
  bottom = top + (across - 0.2) * size.y * 0.5
  pen.fill_style = light
  pen.fill(Path2D("M{top} 0h36L{bottom + 130.0} {size.y}h-170Z"), :nonzero)
}

fn draw_passerby(pen: Pen, size: Point, seconds: F64, edit rng: Rng) {
  x = (size.x * 0.85 + seconds * 16.0 + 70.0 * rng.normal()).floor_mod(size.x + 60.0) - 30.0
  y = size.y * 0.82 + 24.0 * rng.normal() + 26.0 * (x / 130.0).sin()
  wiggle = 0.08 * (seconds * 3.0 + rng.float() * tau).sin()
  placed(pen, Point { x, y }, 0.2 * (x / 130.0).cos() + wiggle, () => {
    pen.fill_style = "rgb(110 200 215 / 0.13)"
    pen.fill(Path2D("M11 0Q2-7-8-1L-13-4L-13 4L-8 1Q2 7 11 0Z"), :nonzero)
  })
}

fn draw_bubble(pen: Pen, size: Point, seconds: F64, edit rng: Rng) {
  width = 1.5 + 3.0 * rng.float()
  risen = (rng.float() * size.y + seconds * width * 7.0).floor_mod(size.y + 20.0)
  center = Point { x: rng.float() * size.x + 5.0 * (risen / 30.0).sin(), y: size.y + 10.0 - risen }
  disc(pen, center, width, "rgb(200 255 250 / 0.05)")
  outline(pen, 1.0, "rgb(200 255 250 / 0.18)")
}
