// Turns a mouse, a pen or a finger on the canvas into a press. The keyboard shares its cursor.
import browser
import ./draw/layout { Camera, Point, cell_under }
import ./game
import ./press
import ./rules/grid { Cell }
import ./stroke { Tool }

pub var cursor: Cell? = none

fn point_of(event: PointerEvent) -> Point {
  camera = Camera.fitting(game.dive.depth, Point { x: event.width, y: event.height })
  camera.from_pixels(Point { x: event.x, y: event.y })
}

// Another finger was already on the screen, whether on the reef or off it.
fn is_second_finger(event: PointerEvent) -> Bool {
  event.touch and browser.event_of(event.handle)?.as<browser.PointerEvent>()?.is_primary == false
}

// The browser doesn't take over every pinch, and so doesn't always cancel its first finger.
pub fn notice_pinch(event: PointerEvent) {
  if is_second_finger(event) { press.add_second_finger() }
}

// The right button places a fish, whichever tool is in hand.
fn tool_for(event: PointerEvent) -> Tool? {
  match event.button {
    0 => game.tool
    2 => :place
    else => none
  }
}

pub fn down(event: PointerEvent) {
  if press.is_held_by_another(event.id) or is_second_finger(event) { return }
  tool = tool_for(event) else return
  press.take_hold(event.id, point_of(event), tool)
  move(event)
}

pub fn move(event: PointerEvent) {
  point = point_of(event)
  press.move(event.id, point)
  if not press.is_held_by_another(event.id) { @cursor = cell_under(game.dive.depth, point) }
}

pub fn up(event: PointerEvent) {
  if not press.is_held_by_another(event.id) { press.let_go() }
}

// The browser has taken the pointer over, as it does to zoom.
pub fn interrupt(event: PointerEvent) {
  if not press.is_held_by_another(event.id) { press.put_back() }
}

pub fn leave() { @cursor = none }

// Moves the cursor, or puts it in the first cell if there wasn't one.
pub fn nudge(across: Int, down: Int) {
  depth = game.dive.depth
  (column, row) = match @cursor {
    some(cell) => (grid.column_of(cell) + across, grid.row_of(cell) + down)
    none => (0, 0)
  }

  @cursor = grid.cell_at(column.clamp(0, depth.columns - 1), row.clamp(0, depth.rows - 1))
}

pub fn click_at_cursor() {
  cell = @cursor else return
  press.touch(cell, game.tool)
  press.let_go()
}

// The cursor doesn't carry over to another reef.
task forget {
  restart on game.dive

  @cursor = none
}
