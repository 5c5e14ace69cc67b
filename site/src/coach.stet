// The box that says what's going on, and what to try next.
import ./game
import ./pointer
import ./rules/clues { Clue }
import ./species { name_of }
import ./words { Advice, describe, explain, meaning }

live advice = current_advice()

fn current_advice() -> Advice {
  if game.hint is some(hint) { return explain(game.puzzle.reef, hint) }
  if game.is_solved { return about_winning() }
  if game.questioned is some(clue) { return about_broken(clue) }
  about_tool(name_of(game.chosen))
}

fn about_winning() -> Advice {
  hints = game.book.entry(game.dive).hints
  help = if hints == 0 { "without a hint" } else { "with {hints.with_noun("hint", "hints")}" }
  Advice {
    title: "Every fish is home!",
    detail: "You found them {help}. Now watch each one chase the grazers out of its garden.",
  }
}

fn about_broken(clue: Clue) -> Advice {
  (total, broken) = (game.puzzle.clues.size, game.broken.size)
  Advice {
    title: if game.is_judged {
      "That fits {total - broken} of the {total} clues"
    } else {
      "That breaks {broken.with_noun("clue", "clues")}"
    },
    detail: "Look again at {describe(clue)}. Drag a fish, and watch the borders move.",
  }
}

fn about_tool(name: Str) -> Advice {
  match game.tool {
    :pencil if game.is_homeless => Advice {
      title: "{name} has nowhere left to live",
      detail: "Click a cross to rub it out.",
    }
    :pencil => Advice {
      title: "Where can’t {name} live?",
      detail: "Each cell belongs to the fish that can swim there in the fewest steps. Click or drag over the homes that would break a clue, until only one is left.",
    }
    :place => Advice {
      title: "Try a home for {name}",
      detail: "Click a cell, and see how the gardens would grow. Drag a fish to move it, or click it to take it back.",
    }
    :measure => about_measuring()
  }
}

fn about_measuring() -> Advice {
  var words = Advice {
    title: "How far is it?",
    detail: "Click a cell to count the steps from it, around the coral. The rings stay while you pencil.",
  }

  center = game.measured?.center else return words
  if pointer.cursor is some(cell) and cell != center and game.puzzle.reef.water.has(cell) {
    words.title =
      "{game.puzzle.reef.steps(cell, center).with_noun("step", "steps")} from the center"
  }

  here = game.puzzle.clues.filter(clue => clue.cells().has(center))
  if not here.is_empty() { words.detail = here.map(clue => meaning(clue)).join(" ") }
  words
}

pub view Coach() {
  <div class="coach" class.solved={game.is_celebrating} role="status">
    <h2>{@advice.title}</h2>
    <p>{@advice.detail}</p>
    if game.rings is not none {
      <button class="link" on.click={game.hide_rings()}>"Hide rings"</button>
    }
    if game.is_celebrating {
      next = game.book.next_after(game.dive)
      <a class="button primary" href="?reef={next.code()}">"On to {next.title()}"</a>
    }
  </div>
}
