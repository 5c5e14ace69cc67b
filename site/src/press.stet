// One press on the reef, from when it goes down until it ends in one of three ways:
//
//                 its marks            the study that it put away or moved
//     keep_marks  are a step for Undo  stays as the press left it
//     drop_marks  are lost             stays as the press left it
//     put_back    are lost             is as it was before
//
// After the first two, a pointer that's still down begins another press with its next move.
import ./draw/layout { Point, cells_along }
import ./game
import ./rules/clues { Patch }
import ./rules/grid { Cell }
import ./stroke { Stroke, Tool }
import ./study { Study }

// `before` is what a pinch puts back. Measure makes no marks, and so has no stroke.
data Press { before: Study, stroke: Stroke? = none }

// Only the first pointer to go down is followed. `id` is that one's.
type Grip = free | dragging(id: Int, at: Point, tool: Tool) | pinching(id: Int)

var current: Press? = none
var grip = Grip.free

pub live stroke: Stroke? = @current?.stroke

pub fn is_held_by_another(pointer: Int) -> Bool {
  @grip is :dragging(id, _, _) | :pinching(id) and id != pointer
}

pub fn take_hold(pointer: Int, at: Point, tool: Tool) { @grip = :dragging(pointer, at, tool) }

// All is put back as soon as either finger moves, or the first one lifts.
pub fn add_second_finger() {
  if @grip is :dragging(id, _, _) { @grip = :pinching(id) }
}

pub fn move(pointer: Int, to: Point) {
  match @grip {
    :dragging(id, from, tool) if id == pointer => {
      for cell in cells_along(game.dive.depth, from, to) { touch(cell, tool) }
      @grip = :dragging(id, to, tool)
    }
    :pinching(_) => put_back()
    else => {}
  }
}

// Begins a press in this cell, or takes the current one on to it.
pub fn touch(cell: Cell, tool: Tool) {
  if @stroke is none { game.refresh() }
  if game.is_solved or not game.puzzle.reef.water.has(cell) { return }
  var going = @current else Press { before: game.study }
  game.hide_hint()
  if tool == :measure {
    if game.measured?.center != cell {
      // A drag may come back to the rings from before the press, which have already spread.
      game.show(going.before.measured_from(game.puzzle.clues, cell))
    }
  } else if edit going.stroke is some(begun) {
    begun.reach(cell)
  } else {
    going.stroke = Stroke.begin(game.marks, game.located, tool, Patch { fish: game.chosen, cell })
  }

  @current = going
}

// A click or a drag keeps its marks, and a pinch only zooms.
pub fn let_go() {
  match replace(edit @grip, :free) {
    :free | :dragging(_, _, _) => keep_marks()
    :pinching(_) => put_back()
  }
}

pub fn keep_marks() {
  if @current.take()?.stroke is some(made) { game.change_to(made.finished()) }
}

// This is for when the marks that the stroke began from have changed.
pub fn drop_marks() { @current = none }

pub fn put_back() {
  @grip = :free
  if @current.take() is some(ended) { game.show(ended.before) }
}

// A drag doesn't carry over to another reef.
task lose_grip {
  restart on game.dive

  @grip = :free
}
