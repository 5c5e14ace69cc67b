// Where things are in the picture. It has its own units, which a Camera turns into pixels.
import math { tau }
import ../rules/depths { Depth }
import ../rules/grid { Cell }

// From a cell's center to its corners, and to its edges.
pub const radius = 50.0
pub const apothem = 43.3

pub data Point { x: F64 = 0.0, y: F64 = 0.0 }
pub Point is vector

pub fn Point.length(self) -> F64 { @x.hypot(@y) }
pub fn Point.angle(self) -> F64 { @y.atan2(@x) }
pub fn Point.toward(self, other: Point, share: F64) -> Point { self + (other - self) * share }

// A letter or a number. `size` is its font's.
pub data Label { text: Text, center: Point, size: F64 }

// A wide font is squeezed to this, so that two digits fit the room that's left for them.
pub const widest_label = 30.0

pub fn polar(angle: F64, length: F64) -> Point {
  Point { x: angle.cos() * length, y: angle.sin() * length }
}

pub fn center_of(cell: Cell) -> Point {
  Point {
    x: F64(grid.half_column_of(cell) + 1) * apothem,
    y: (F64(grid.row_of(cell)) * 1.5 + 1.0) * radius,
  }
}

// The direction of one of a cell's corners, counting clockwise from the top.
pub fn corner_angle(corner: Int) -> F64 { (F64(corner) - 1.5) * tau / 6.0 }

pub data Camera { scale: F64, offset: Point }

// Centers a board in a box, as large as fits with room for its rocky rim.
pub fn Camera.fitting(depth: Depth, box: Point) -> Camera {
  board = Point {
    x: F64(2 * depth.columns + 1) * apothem,
    y: (F64(depth.rows) * 1.5 + 0.5) * radius,
  }

  scale = min(box.x / (board.x + radius), box.y / (board.y + radius))
  Camera { scale, offset: (box - board * scale) / 2.0 }
}

pub fn Camera.to_pixels(self, point: Point) -> Point { point * @scale + @offset }
pub fn Camera.from_pixels(self, pixels: Point) -> Point { (pixels - @offset) / @scale }

pub fn cell_under(depth: Depth, point: Point) -> Cell? {
  nearest =
    try grid.cells(depth.columns, depth.rows).min_by(cell => (center_of(cell) - point).length())
  if (center_of(nearest) - point).length() <= radius { nearest } else { none }
}

// The cells that a straight line passes over, in order. A quick pointer can cross several between
// two events.
pub fn cells_along(depth: Depth, from: Point, to: Point) -> List<Cell> {
  samples = ((to - from).length() / 10.0).to_int_clamped(1, 1000)
  var found = List<Cell>()
  for sample in 1..=samples {
    cell = cell_under(depth, from.toward(to, F64(sample) / F64(samples))) else continue
    if found.last() != cell { found.push(cell) }
  }

  found
}

test "a point is in the cell that's drawn around it" {
  cell = each(grid.cells(7, 6))
  expect cell_under(:pool, center_of(cell) + polar(corner_angle(each(0..6)), 48.0)) == cell
}

expect cell_under(:pool, Point { x: -20.0, y: 50.0 }) is none
