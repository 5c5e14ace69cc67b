// One press on the reef, from when it goes down until it's let go. It works on a draft of the
// notes, so that it can be called off.
import ./rules/clues { Patch }
import ./rules/gardens { Fish }
import ./rules/grid { Cell }
import ./rules/notes { Notes }

type Mode = crossing | rubbing

pub type Stroke { pub readonly draft: Notes, fish: Fish, mode: Mode }

// The first cell decides what the whole stroke does.
pub fn Stroke.begin(notes: Notes, start: Patch) -> Stroke {
  mode: Mode = if notes.crossed.has(start) { :rubbing } else { :crossing }
  var stroke = Stroke { draft: notes, fish: start.fish, mode }
  stroke.reach(start.cell)
  stroke
}

pub fn Stroke.reach(edit self, cell: Cell) {
  patch = Patch { fish: @fish, cell }
  match @mode {
    :crossing => @draft.cross_out(patch)
    :rubbing => @draft.rub_out(patch)
  }
}
