// The marks that one press makes with Pencil or Place. It works on a draft of the notes, so that
// they can be dropped.
import ./rules/clues { Patch }
import ./rules/gardens { Fish }
import ./rules/grid { Cell }
import ./rules/notes { Notes }

pub type Tool = pencil | place | measure

// A press on a fish is `holding` until it moves, since it may turn out to be a click.
type Mode = crossing | rubbing | holding(Fish) | carrying(Fish)

// `start` is the chosen fish, and the cell that was pressed.
pub type Stroke { pub readonly draft: Notes, tool: Tool, start: Patch, mode: Mode }

pub fn Stroke.begin(notes: Notes, located: [Patch], tool: Tool, start: Patch) -> Stroke {
  // A fish that was placed can always be picked up again, whatever else is in its cell.
  claim if any home in located { home.cell == start.cell and notes.placed.has(home) } {
    result.mode is :holding(fish) and notes.placed.has(Patch { fish, cell: start.cell })
  }

  // If several are only penciled in here, the last is the one that's drawn on top.
  here = located.filter(home => home.cell == start.cell)
  resident = here.first_where(home => notes.placed.has(home)) else here.last()
  mode = resident.map(home => Mode.holding(home.fish)) else empty_cell_mode(notes, tool, start)
  var stroke = Stroke { draft: notes, tool, start, mode }
  stroke.reach(start.cell)
  stroke
}

fn empty_cell_mode(notes: Notes, tool: Tool, start: Patch) -> Mode {
  if tool == :place { return :carrying(start.fish) }
  if notes.crossed.has(start) { :rubbing } else { :crossing }
}

pub fn Stroke.reach(edit self, cell: Cell) {
  if @mode is :holding(fish) and cell != @start.cell { @mode = :carrying(fish) }
  match @mode {
    :crossing => @draft.cross_out(Patch { ..@start, cell })
    :rubbing => @draft.rub_out(Patch { ..@start, cell })
    :carrying(fish) => @draft.place(Patch { fish, cell })
    :holding(_) => return
  }
}

pub fn Stroke.is_carrying(self) -> Bool { @mode is :carrying(_) }

pub fn Stroke.finished(self) -> Notes {
  var notes = @draft
  :holding(fish) = @mode else return notes
  match @tool {
    :place => notes.lift(fish)
    :pencil if notes.crossed.has(@start) => notes.rub_out(@start)
    else => notes.cross_out(@start)
  }

  notes
}
