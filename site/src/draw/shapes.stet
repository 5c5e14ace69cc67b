// The few shapes that everything else is drawn with.
import browser
import math { tau }
import ./layout { Point, corner_angle, polar }
import ./spots { Spot }

pub type Pen = CanvasRenderingContext2D

pub const ink = "#08222f"

pub fn disc(pen: Pen, center: Point, size: F64, color: Str) {
  pen.fill_style = color
  pen.begin_path()
  pen.arc(center.x, center.y, size, 0, tau)
  pen.fill()
}

pub fn line(pen: Pen, points: [Point], width: F64, color: Str) {
  pen.begin_path()
  for point in points { pen.line_to(point.x, point.y) }
  outline(pen, width, color)
}

// Strokes the current path.
pub fn outline(pen: Pen, width: F64, color: Str) {
  pen.line_width = width
  pen.stroke_style = color
  pen.line_cap = :round
  pen.line_join = :round
  pen.stroke()
}

// Begins a path around a hexagon with rounded corners.
pub fn trace_hexagon(pen: Pen, center: Point, size: F64) {
  corners = List.filled_by(7, corner => center + polar(corner_angle(corner), size))
  start = corners[5].toward(corners[0], 0.5)
  pen.begin_path()
  pen.move_to(start.x, start.y)
  for at in 0..6 {
    pen.arc_to(corners[at].x, corners[at].y, corners[at + 1].x, corners[at + 1].y, size / 5.0)
  }

  pen.close_path()
}

pub fn hexagon(pen: Pen, center: Point, size: F64, color: Str) {
  trace_hexagon(pen, center, size)
  pen.fill_style = color
  pen.fill()
}

pub fn trace_spot(pen: Pen, spot: Spot) {
  (x, y) = (spot.core.x + spot.radius, spot.core.y + spot.radius)
  pen.begin_path()
  pen.round_rect(spot.center.x - x, spot.center.y - y, 2.0 * x, 2.0 * y, spot.radius)
}

// Paints with the origin moved to `center`, and the x axis turned to `angle`.
pub fn placed(pen: Pen, center: Point, angle: F64, paint: fn()) {
  pen.save()
  pen.translate(center.x, center.y)
  pen.rotate(angle)
  paint()
  pen.restore()
}

pub fn faded(pen: Pen, opacity: F64, paint: fn()) {
  if opacity <= 0.0 { return }
  before = pen.global_alpha
  pen.global_alpha = before * min(opacity, 1.0)
  paint()
  pen.global_alpha = before
}

// Gives the pen a blank canvas with this many pixels.
pub fn clear(pen: Pen, size: Point) {
  canvas = pen.canvas
  (width, height) = (size.x.to_int_clamped(), size.y.to_int_clamped())
  if canvas.width != width { canvas.width = width }
  if canvas.height != height { canvas.height = height }
  pen.reset_transform()
  pen.clear_rect(0, 0, width, height)
}
