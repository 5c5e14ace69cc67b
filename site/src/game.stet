// The dive that's being played, and every change that the player can make to it.
import extra/undo { History }
import ./rules/clues { Patch }
import ./rules/depths { Dive }
import ./rules/gardens { Fish }
import ./rules/generator { generate }
import ./rules/grid { Cell }
import ./rules/notes { Notes }
import ./stroke { Stroke }

pub var dive = Dive {}
pub var chosen: Fish = 0
var marks = Notes {}
var history = History<Notes>.new()
var current_stroke: Stroke? = none

pub live puzzle = generate(@dive)

// The notes as they're shown, which includes a stroke that isn't finished.
pub live shown = @current_stroke?.draft else @marks
pub live open = List.filled_by(@puzzle.fish_count(), fish => @shown.open_homes(@puzzle.reef, fish))
pub live located = @shown.located(@puzzle)
pub live can_undo = @history.can_undo()
pub live can_redo = @history.can_redo()

pub fn choose(fish: Fish) {
  end_stroke()
  @chosen = fish
}

// Begins a stroke in this cell, or takes the current one on to it.
pub fn touch(cell: Cell) {
  if not @puzzle.reef.water.has(cell) { return }
  if edit @current_stroke is some(going) {
    going.reach(cell)
  } else {
    @current_stroke = Stroke.begin(@marks, Patch { fish: @chosen, cell })
  }
}

pub fn end_stroke() {
  finished = @current_stroke else return
  change_to(finished.draft)
}

pub fn cancel_stroke() { @current_stroke = none }

pub fn start_over() { change_to(Notes {}) }

fn change_to(take next: Notes) {
  cancel_stroke()
  @history.change(edit @marks, it => it = copy next)
}

pub fn step_back() {
  cancel_stroke()
  @history.undo(edit @marks)
}

pub fn step_forward() {
  cancel_stroke()
  @history.redo(edit @marks)
}
