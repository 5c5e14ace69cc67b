// The dive that's being played, and what the controls do to it. press.stet has presses on the reef.
import router
import storage
import extra/undo { History }
import ./logbook { as_saved }
import ./measurement { Kind, Measurement }
import ./press
import ./rings { Rings, illustrating, measuring, measuring_sides }
import ./rules/clues { Clue }
import ./rules/depths { Dive }
import ./rules/gardens { Fish }
import ./rules/generator { generate }
import ./rules/grid { Cell }
import ./rules/hints { Hint, give_hint }
import ./rules/notes { Notes }
import ./rules/survey { survey }
import ./saving
import ./stroke { Tool }
import ./study { Study }

live other_tabs = storage.watch(saving.save_key, on.outside_change: refresh())
pub live book = saving.book
live linked = Dive.from_code(router.query("reef") else "")

pub var dive = @linked else Dive.from_code(@book.last) else Dive {}
pub var chosen: Fish = 0
pub var tool = Tool.pencil
pub var study = Study {}
pub var marks = @book.entry(@dive).notes
var history = History<Notes>.new()

pub live hint: Hint? = @study.hint
pub live measured: Measurement? = @study.measured

pub live puzzle = generate(@dive)

// The notes as they're shown, which includes a stroke that isn't finished.
pub live shown = press.stroke?.draft else @marks
pub live open = List.filled_by(@puzzle.fish_count(), fish => @shown.open_homes(@puzzle.reef, fish))
pub live located = @shown.located(@puzzle)
pub live is_solved = @marks.solves(@puzzle)

// If a hint finds the last fish, the ending waits until that has been read.
pub live is_celebrating = @is_solved and @hint is none

// A clue can be broken sooner, but none is known to be kept until every fish is somewhere.
pub live is_judged = @located.size == @puzzle.fish_count()
pub live broken = @shown.broken_clues(@puzzle)

// The Pencil is in hand, and all of the chosen fish's homes are crossed out.
pub live is_homeless = @tool == :pencil and @open[@chosen].is_empty()

// A hint or Measure has its own advice. So does a homeless fish, until every fish is somewhere.
live has_other_advice = @hint is not none or @tool == :measure or (@is_homeless and not @is_judged)

// The broken clue that the player is asked to look at again.
pub live questioned: Clue? = if @has_other_advice { none } else { @broken.first() }

// Gardens would get in the way of penciling, so then they wait for the last fish.
live shows_gardens = @is_judged or @tool == :place or (press.stroke?.is_carrying() else false)
pub live plots = if @shows_gardens and @hint is none { survey(@puzzle.reef, @located) } else { [] }

pub live rings: Rings? = match @hint {
  some(given) => illustrating(@puzzle.reef, given)
  none => @measured.map(it => match it.border() {
    some(:border(near, far)) => measuring_sides(@puzzle.reef, it.center, near, far)
    else => measuring(@puzzle.reef, it.center)
  })
}

// The homes that crossing out the picked group would cost the chosen fish.
pub live group_homes: List<Cell> = @measured?.group()?.homes(@puzzle.reef, @shown, @chosen) else []

pub live can_undo = @history.can_undo()
pub live can_redo = @history.can_redo()

// The address always names the reef, so that it can be shared.
task follow_address {
  restart on @linked

  match @linked {
    some(wanted) => if wanted != @dive { begin(wanted) }
    none => router.replace("?reef={@dive.code()}")
  }
}

fn begin(next: Dive) {
  press.drop_marks()
  hide_rings()
  @dive = next
  @marks = @book.entry(next).notes
  @history.clear()
  @chosen = 0
  @tool = :pencil
}

// Takes up what another tab has marked on this reef. Undo would erase that, so it's cleared.
// A frozen tab can miss a save, and would write over it. So each change begins with this too.
pub fn refresh() {
  saving.read_again()
  theirs = @book.entry(@dive).notes
  if as_saved(theirs, @puzzle) == as_saved(@marks, @puzzle) { return }
  press.drop_marks()
  hide_rings()
  @marks = theirs
  @history.clear()
}

pub fn choose(fish: Fish) {
  press.keep_marks()
  hide_hint()
  @chosen = fish
}

pub fn pick_up(next: Tool) {
  press.keep_marks()
  hide_hint()
  @tool = next
}

pub fn next_border() { @study.next_border() }

pub fn pick_kind(kind: Kind?) {
  if edit @study.measured is some(it) { it.pick_kind(kind) }
}

pub fn pick_steps(steps: Int) {
  if edit @study.measured is some(it) { it.pick_steps(@puzzle.reef, steps) }
}

pub fn pick_side(side: Cell) {
  if edit @study.measured is some(it) { it.pick_side(@puzzle.reef, side) }
}

// If this tab missed another's marks, taking them up hides the group, so no unseen home is lost.
pub fn cross_out_group() {
  refresh()
  press.keep_marks()
  group = @measured?.group() else return
  if @group_homes.is_empty() { return }
  var next = @marks
  group.cross_out(@puzzle.reef, edit next, @chosen)
  change_to(next)
}

pub fn ask_for_hint() {
  refresh()
  press.keep_marks()
  hide_rings()
  var next = @marks
  given = give_hint(@puzzle, edit next) else return
  saving.change(it => it.count_hint(@dive))
  change_to(next)
  @chosen = given.fish()
  @study = Study { hint: given }
}

pub fn show(take next: Study) { @study = next }
pub fn hide_rings() { @study = Study {} }
pub fn hide_hint() { @study.hint = none }

// When the rings began to spread. If no frame has shown them yet, that's now.
pub fn start_rings(now: F64) -> F64 {
  if @study.began_at is some(earlier) { return earlier }
  @study.began_at = now
  now
}

pub fn start_over() {
  refresh()
  hide_rings()
  change_to(Notes {})
}

pub fn change_to(take next: Notes) {
  @history.change(edit @marks, it => it = copy next)
  after_change()
}

pub fn step_back() {
  refresh()
  @history.undo(edit @marks)
  after_change()
}

pub fn step_forward() {
  refresh()
  @history.redo(edit @marks)
  after_change()
}

// A stroke or a hint that was based on the old marks no longer applies.
fn after_change() {
  press.drop_marks()
  hide_hint()
  if @is_solved { hide_rings() }
  saving.change(it => it.record(@dive, @puzzle, @marks))
}
