import widgets/shortcuts { Command, Listener }
import ./game
import ./pointer
import ./press
import ./rules/gardens { Fish }
import ./species { name_of }
import ./stroke { Tool }

pub type Shortcut =
  | choose(Fish)
  | pick_up(Tool)
  | hint
  | undo
  | redo
  | dismiss
  | both_sides
  | other_side
  | next_kind
  | add_steps(Int)
  | cross_out

const always_offered: List<Command<Shortcut>> = [
  Command { id: :pick_up(:pencil), label: "Pencil", keys: "p" },
  Command { id: :pick_up(:place), label: "Place a fish", keys: "f" },
  Command { id: :pick_up(:measure), label: "Measure", keys: "m" },
  Command { id: :both_sides, label: "Both sides of a border", keys: "b" },
  Command { id: :other_side, label: "Pick the other side", keys: "s" },
  Command { id: :next_kind, label: "Next kind of group", keys: "g" },
  Command { id: :add_steps(1), label: "One step more", keys: "=" },
  Command { id: :add_steps(-1), label: "One step fewer", keys: "-" },
  Command { id: :cross_out, label: "Cross out the group", keys: "x" },
  Command { id: :hint, label: "Hint", keys: "h" },
  Command { id: :dismiss, label: "Hide rings", keys: "escape" },
  Command { id: :undo, label: "Undo", keys: "mod+z" },
  Command { id: :redo, label: "Redo", keys: "mod+shift+z" },
]

pub live commands =
  always_offered + List.filled_by(game.puzzle.fish_count(), fish => choosing(fish))

var listener = Listener()

fn choosing(fish: Fish) -> Command<Shortcut> {
  Command { id: :choose(fish), label: "Choose {name_of(fish)}", keys: "{fish + 1}" }
}

pub fn run_shortcut(event: KeyEvent) {
  shortcut = @listener.press(event, @commands) else return

  // Otherwise the rest of a drag would begin a second stroke.
  press.let_go()
  match shortcut {
    :choose(fish) => game.choose(fish)
    :pick_up(tool) => game.pick_up(tool)
    :both_sides => if not event.repeat { game.next_border() }
    :other_side => if game.measured?.other_side() is some(side) { game.pick_side(side) }
    :next_kind => game.pick_kind(game.measured?.next_kind())
    :add_steps(more) => if game.measured is some(it) { game.pick_steps(it.steps + more) }
    :cross_out => game.cross_out_group()
    :hint => if not event.repeat { game.ask_for_hint() }
    :undo => game.step_back()
    :redo => game.step_forward()
    :dismiss => game.hide_rings()
  }
}

// The arrows move the cursor, and Space or Enter acts as a click on its cell.
pub fn press_on_reef(event: KeyEvent) {
  if event.alt or event.ctrl or event.meta { return }
  match event.key {
    "ArrowLeft" => pointer.nudge(-1, 0)
    "ArrowRight" => pointer.nudge(1, 0)
    "ArrowUp" => pointer.nudge(0, -1)
    "ArrowDown" => pointer.nudge(0, 1)
    " " | "Enter" => if not event.repeat { pointer.click_at_cursor() }
    else => return
  }

  event.prevent_default()
}
