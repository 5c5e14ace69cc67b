// The room that a mark takes up, and how one finds a place among the others in its cell.
import ../rules/grid { Cell }
import ./layout { Label, Point, apothem, center_of, widest_label }

// A disc, or a rounded box. It's all that's within `radius` of a box that reaches `core` each way.
pub data Spot { center: Point, radius: F64, core: Point = Point {} }

pub fn spot_of(label: Label) -> Spot {
  reach = 0.36 * label.size
  core = Point { x: min(F64(label.text.size) * reach, widest_label / 2.0), y: reach }
  Spot { center: label.center, radius: 1.0, core }
}

// The room between the two, which is negative if they overlap.
pub fn Spot.gap(self, other: Spot) -> F64 {
  across = (@center.x - other.center.x).abs() - @core.x - other.core.x
  down = (@center.y - other.center.y).abs() - @core.y - other.core.y
  between_cores = if min(across, down) > 0.0 {
    (across * across + down * down).sqrt()
  } else {
    max(across, down)
  }

  between_cores - (@radius + other.radius)
}

// How far the two reach into each other.
fn Spot.overlap(self, other: Spot) -> F64 { max(0.0, -@gap(other)) }

// How far it sticks out of the cell whose center is `middle`.
fn Spot.spill(self, middle: Point) -> F64 {
  (x, y) = ((@center.x - middle.x).abs() + @core.x, (@center.y - middle.y).abs() + @core.y)
  max(0.0, max(x, x * 0.5 + y * 0.866) + @radius - apothem)
}

// Something that's already there, and how bad it is to reach one unit into it.
pub data Obstacle { spot: Spot, harm: F64 }

// It's far worse to cover a letter or a number than the edge of a shape.
const label_harm = 200.0
const shape_harm = 10.0

pub fn shapes(spots: [Spot]) -> List<Obstacle> {
  spots.map(spot => Obstacle { spot, harm: shape_harm })
}

pub fn writing(labels: [Label]) -> List<Obstacle> {
  labels.map(label => Obstacle { spot: spot_of(label), harm: label_harm })
}

pub fn Spot.harm(self, obstacles: [Obstacle]) -> F64 {
  obstacles.sum(obstacle => obstacle.harm * @overlap(obstacle.spot))
}

pub data Fit { spot: Spot, cost: F64 }

// The offsets from a cell's center that are tried.
const offsets = List
  .filled_by(21 * 21, at => Point { x: F64(at % 21 - 10), y: F64(10 - at / 21) } * 4.0)
  .filter(center => Spot { center, radius: 6.0 }.spill(Point {}) == 0.0)

// Moves a mark as little as it takes to stay in its cell and off the obstacles, if it can.
pub fn settle(wanted: Spot, cell: Cell, obstacles: [Obstacle]) -> Fit {
  middle = center_of(cell)
  near = obstacles.filter(it => it.spot.overlap(Spot { center: middle, radius: 75.0 }) > 0.0)
  var best = Fit { spot: wanted, cost: wanted.straying(wanted, middle) + wanted.harm(near) }
  for offset in offsets {
    if best.cost == 0.0 { break }
    spot = Spot { ..wanted, center: middle + offset }
    straying = spot.straying(wanted, middle)
    if straying >= best.cost { continue }
    cost = straying + spot.harm(near)
    if cost < best.cost { best = Fit { spot, cost } }
  }

  best
}

// The cost of being away from where it's wanted, and of sticking out of its cell.
fn Spot.straying(self, wanted: Spot, middle: Point) -> F64 {
  moved = @center - wanted.center
  0.2 * (moved.x.abs() + moved.y.abs()) + 8.0 * @spill(middle)
}
