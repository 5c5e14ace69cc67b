// The dive that's being played, and every change that the player can make to it.
import router
import storage
import extra/undo { History }
import ./logbook { as_saved }
import ./measurement { Kind, Measurement }
import ./rings { Rings, illustrating, measuring, measuring_sides }
import ./rules/clues { Clue, Patch }
import ./rules/depths { Dive }
import ./rules/gardens { Fish }
import ./rules/generator { generate }
import ./rules/grid { Cell }
import ./rules/hints { Hint, give_hint }
import ./rules/notes { Notes }
import ./rules/survey { survey }
import ./saving
import ./stroke { Stroke, Tool }

live other_tabs = storage.watch(saving.save_key, on.outside_change: refresh())
pub live book = saving.book
live linked = Dive.from_code(router.query("reef") else "")

pub var dive = @linked else Dive.from_code(@book.last) else Dive {}
pub var chosen: Fish = 0
pub var tool = Tool.pencil
pub var measured: Measurement? = none
pub var hint: Hint? = none
var marks = @book.entry(@dive).notes
var history = History<Notes>.new()
var current_stroke: Stroke? = none

// What the player was reading when the reef was pressed, for as long as that may be called off.
var before_press: (Hint?, Measurement?)? = none

pub live is_pressed = @before_press is not none

pub live puzzle = generate(@dive)

// The notes as they're shown, which includes a stroke that isn't finished.
pub live shown = @current_stroke?.draft else @marks
pub live open = List.filled_by(@puzzle.fish_count(), fish => @shown.open_homes(@puzzle.reef, fish))
pub live located = @shown.located(@puzzle)
pub live is_solved = @marks.solves(@puzzle)

// If a hint finds the last fish, the ending waits until that has been read.
pub live is_celebrating = @is_solved and @hint is none

// A clue can be broken sooner, but none is known to be kept until every fish is somewhere.
pub live is_judged = @located.size == @puzzle.fish_count()
pub live broken = @shown.broken_clues(@puzzle)

// The Pencil is in hand, and all of the chosen fish's homes are crossed out.
pub live is_homeless = @tool == :pencil and @open[@chosen].is_empty()

// A hint or Measure has its own advice. So does a homeless fish, until every fish is somewhere.
live has_other_advice = @hint is not none or @tool == :measure or (@is_homeless and not @is_judged)

// The broken clue that the player is asked to look at again.
pub live questioned: Clue? = if @has_other_advice { none } else { @broken.first() }

// Gardens would get in the way of penciling, so then they wait for the last fish.
live shows_gardens = @is_judged or @tool == :place or (@current_stroke?.is_carrying() else false)
pub live plots = if @shows_gardens and @hint is none { survey(@puzzle.reef, @located) } else { [] }

pub live rings: Rings? = match @hint {
  some(given) => illustrating(@puzzle.reef, given)
  none => @measured.map(it => match it.border() {
    some(:border(near, far)) => measuring_sides(@puzzle.reef, it.center, near, far)
    else => measuring(@puzzle.reef, it.center)
  })
}

// The homes that crossing out the picked group would cost the chosen fish.
pub live group_homes: List<Cell> = @measured?.group()?.homes(@puzzle.reef, @shown, @chosen) else []

pub live can_undo = @history.can_undo()
pub live can_redo = @history.can_redo()

// The address always names the reef, so that it can be shared.
task follow_address {
  restart on @linked

  match @linked {
    some(wanted) => if wanted != @dive { begin(wanted) }
    none => router.replace("?reef={@dive.code()}")
  }
}

fn begin(next: Dive) {
  cancel_stroke()
  hide_rings()
  @dive = next
  @marks = @book.entry(next).notes
  @history.clear()
  @chosen = 0
  @tool = :pencil
}

// Takes up what another tab has marked on this reef. Undo would erase that, so it's cleared.
// A frozen tab can miss a save, and would write over it. So each change begins with this too.
fn refresh() {
  saving.read_again()
  theirs = @book.entry(@dive).notes
  if as_saved(theirs, @puzzle) == as_saved(@marks, @puzzle) { return }
  cancel_stroke()
  hide_rings()
  @marks = theirs
  @history.clear()
}

pub fn choose(fish: Fish) {
  end_stroke()
  @hint = none
  @chosen = fish
}

pub fn pick_up(next: Tool) {
  end_stroke()
  @hint = none
  @tool = next
}

// Begins a stroke in this cell, or takes the current one on to it.
pub fn touch(cell: Cell, using: Tool) {
  if @current_stroke is none { refresh() }
  if @is_solved or not @puzzle.reef.water.has(cell) { return }
  if @before_press is none { @before_press = (@hint, @measured) }
  @hint = none
  if using == :measure {
    if @measured?.center != cell { @measured = Measurement(@puzzle.clues, cell) }
  } else if edit @current_stroke is some(going) {
    going.reach(cell)
  } else {
    @current_stroke = Stroke.begin(@marks, @located, using, Patch { fish: @chosen, cell })
  }
}

pub fn end_stroke() {
  @before_press = none
  going = @current_stroke else return
  change_to(going.finished())
}

fn cancel_stroke() {
  @before_press = none
  @current_stroke = none
}

// Leaves everything as it was before the reef was pressed.
pub fn call_off_press() {
  if @before_press is some((was_hinted, was_measured)) {
    @hint = was_hinted
    @measured = was_measured
  }

  cancel_stroke()
}

pub fn next_border() {
  if edit @measured is some(it) { it.next_border() }
}

pub fn pick_kind(kind: Kind?) {
  if edit @measured is some(it) { it.pick_kind(kind) }
}

pub fn pick_steps(steps: Int) {
  if edit @measured is some(it) { it.pick_steps(@puzzle.reef, steps) }
}

pub fn pick_side(side: Cell) {
  if edit @measured is some(it) { it.pick_side(@puzzle.reef, side) }
}

// If this tab missed another's marks, taking them up hides the group, so no unseen home is lost.
pub fn cross_out_group() {
  refresh()
  end_stroke()
  group = @measured?.group() else return
  if @group_homes.is_empty() { return }
  var next = @marks
  group.cross_out(@puzzle.reef, edit next, @chosen)
  change_to(next)
}

pub fn ask_for_hint() {
  refresh()
  end_stroke()
  hide_rings()
  var next = @marks
  given = give_hint(@puzzle, edit next) else return
  saving.change(it => it.count_hint(@dive))
  change_to(next)
  @chosen = given.fish()
  @hint = given
}

pub fn hide_rings() {
  @measured = none
  @hint = none
}

pub fn start_over() {
  refresh()
  hide_rings()
  change_to(Notes {})
}

fn change_to(take next: Notes) {
  @history.change(edit @marks, it => it = copy next)
  after_change()
}

pub fn step_back() {
  refresh()
  @history.undo(edit @marks)
  after_change()
}

pub fn step_forward() {
  refresh()
  @history.redo(edit @marks)
  after_change()
}

// A stroke or a hint that was based on the old marks no longer applies.
fn after_change() {
  cancel_stroke()
  @hint = none
  if @is_solved { hide_rings() }
  saving.change(it => it.record(@dive, @puzzle, @marks))
}
