// Turns a mouse, a pen or a finger on the canvas into strokes.
import ./draw/layout { Camera, Point, cell_under, cells_along }
import ./game
import ./rules/grid { Cell }

data Press { id: Int, at: Point }

pub var cursor: Cell? = none

// Only the first finger to go down is followed.
var held: Press? = none

fn point_of(event: PointerEvent) -> Point {
  camera = Camera.fitting(game.dive.depth, Point { x: event.width, y: event.height })
  camera.from_pixels(Point { x: event.x, y: event.y })
}

fn is_another_finger(event: PointerEvent) -> Bool { @held is some(first) and first.id != event.id }

pub fn press(event: PointerEvent) {
  if is_another_finger(event) or event.button != 0 { return }
  @held = Press { id: event.id, at: point_of(event) }
  move(event)
}

pub fn move(event: PointerEvent) {
  if is_another_finger(event) { return }
  point = point_of(event)
  @cursor = cell_under(game.dive.depth, point)
  last = @held else return
  for cell in cells_along(game.dive.depth, last.at, point) { game.touch(cell) }
  @held = Press { ..last, at: point }
}

pub fn release(event: PointerEvent) {
  if is_another_finger(event) { return }
  @held = none
  game.end_stroke()
}

pub fn cancel(event: PointerEvent) {
  if is_another_finger(event) { return }
  @held = none
  game.cancel_stroke()
}

pub fn leave() { @cursor = none }
