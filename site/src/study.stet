// The hint or the measurement that the player is studying. It's one value, so that a pinch can put
// all of it back.
import ./measurement { Measurement }
import ./rules/clues { Clue }
import ./rules/grid { Cell }
import ./rules/hints { Hint }

pub data Study {
  hint: Hint? = none,
  measured: Measurement? = none,
  // The time of the first frame that showed its rings. While it's none, they have yet to spread.
  began_at: F64? = none,
}

// The plain measurement from a cell. If this study has the same rings, they don't spread again.
pub fn Study.measured_from(self, clues: [Clue], center: Cell) -> Study {
  has_same_rings = @measured is some(it) and it.center == center and it.border() is none
  Study {
    measured: Measurement(clues, center),
    began_at: if has_same_rings { @began_at } else { none },
  }
}

pub fn Study.next_border(edit self) {
  if edit @measured is some(it) and not it.borders.is_empty() {
    it.next_border()
    @began_at = none
  }
}
