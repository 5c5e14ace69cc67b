// Turns a mouse, a pen or a finger on the canvas into strokes. The keyboard shares its cursor.
import browser
import ./double_click { is_second_half }
import ./draw/layout { Camera, Point, cell_under, cells_along }
import ./game
import ./rules/grid { Cell }
import ./stroke { Tool }

// Once a press is a pinch, it's called off as soon as either finger moves or lifts.
data Press { id: Int, at: Point, tool: Tool, is_pinch: Bool = false }

pub var cursor: Cell? = none

// Only the first finger to go down is followed.
var held: Press? = none

fn point_of(event: PointerEvent) -> Point {
  camera = Camera.fitting(game.dive.depth, Point { x: event.width, y: event.height })
  camera.from_pixels(Point { x: event.x, y: event.y })
}

fn is_another_finger(event: PointerEvent) -> Bool { @held is some(first) and first.id != event.id }

// Another finger was already on the screen, whether on the reef or off it.
fn is_second_finger(event: PointerEvent) -> Bool {
  event.touch and browser.event_of(event.handle)?.as<browser.PointerEvent>()?.is_primary == false
}

// The browser doesn't take over every pinch, and so doesn't always cancel its first finger.
pub fn press_anywhere(event: PointerEvent) {
  if is_second_finger(event) and edit @held is some(first) { first.is_pinch = true }
}

// The right button places a fish, whichever tool is in hand.
fn tool_for(event: PointerEvent) -> Tool? {
  match event.button {
    0 => game.tool
    2 => :place
    else => none
  }
}

pub fn press(event: PointerEvent) {
  if is_another_finger(event) or is_second_finger(event) or is_second_half(event) { return }
  tool = tool_for(event) else return
  @held = Press { id: event.id, at: point_of(event), tool }
  move(event)
}

pub fn move(event: PointerEvent) {
  if @held?.is_pinch == true { call_off() }
  if is_another_finger(event) { return }
  point = point_of(event)
  @cursor = cell_under(game.dive.depth, point)
  last = @held else return
  for cell in cells_along(game.dive.depth, last.at, point) { game.touch(cell, last.tool) }
  @held = Press { ..last, at: point }
}

pub fn release(event: PointerEvent) {
  if not is_another_finger(event) { let_go() }
}

pub fn let_go() {
  if @held?.is_pinch == true { return call_off() }
  @held = none
  game.end_stroke()
}

pub fn cancel(event: PointerEvent) {
  if not is_another_finger(event) { call_off() }
}

fn call_off() {
  @held = none
  game.call_off_press()
}

pub fn leave() { @cursor = none }

// Moves the cursor, or puts it in the first cell if there wasn't one.
pub fn nudge(across: Int, down: Int) {
  depth = game.dive.depth
  (column, row) = match @cursor {
    some(cell) => (grid.column_of(cell) + across, grid.row_of(cell) + down)
    none => (0, 0)
  }

  @cursor = grid.cell_at(column.clamp(0, depth.columns - 1), row.clamp(0, depth.rows - 1))
}

pub fn click_at_cursor() {
  cell = @cursor else return
  game.touch(cell, game.tool)
  let_go()
}

// Neither the cursor nor a drag carries over to another reef.
task forget {
  restart on game.dive

  @cursor = none
  @held = none
}
