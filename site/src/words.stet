// What the page says about clues.
import ./rules/clues { Clue }
import ./species { name_of }

pub fn describe(clue: Clue) -> Text {
  match clue {
    :border(near, far) => "the border between {name_of(near.fish)} and {name_of(far.fish)}"
    :dispute(_, first, second) => "the cell that {name_of(first)} and {name_of(second)} dispute"
    :garden(patch, size) => "{name_of(patch.fish)}’s garden of {size}"
  }
}
