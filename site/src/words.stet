// What the page says about clues.
import ./rules/clues { Clue }
import ./species { name_of }

pub fn describe(clue: Clue) -> Text {
  match clue {
    :border(near, far) => "the border between {name_of(near.fish)} and {name_of(far.fish)}"
    :dispute(_, first, second) => "the cell that {name_of(first)} and {name_of(second)} dispute"
    :garden(patch, size) => "{name_of(patch.fish)}’s garden of {size}"
  }
}

// What a clue tells the player.
pub fn meaning(clue: Clue) -> Text {
  match clue {
    :border(near, far) => "{name_of(near.fish)} and {name_of(far.fish)} are each the same number of steps from their own side of this border."
    :dispute(_, first, second) =>
      "{name_of(first)} and {name_of(second)} are the nearest fish to this cell, and they tie."
    :garden(patch, size) => "This cell is one of the {size} in {name_of(patch.fish)}’s garden."
  }
}
