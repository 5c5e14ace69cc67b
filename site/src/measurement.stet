// A measurement that's showing, which is from one cell or from both sides of a border, and the
// group that the player has picked by it.
import ./rules/clues { Clue, Patch }
import ./rules/grid { Cell }
import ./rules/groups { Group }
import ./rules/reef { Reef }

// The kinds of group. Those that don't count steps compare the two sides of a border.
pub table Kind | title: Str    | counts_steps: Bool {
  exactly      | "Exactly"     | true
  or_fewer     | "Or fewer"    | true
  or_more      | "Or more"     | true
  nearer       | "Nearer"      | false
  equally_far  | "Equally far" | false
}

pub type Measurement {
  pub readonly center: Cell,
  // The borders that the center is a cell of.
  pub readonly borders: List<Clue>,
  // Which of them is showing, counting from 1. It's 0 for the plain measurement.
  turn: Int = 0,
  // It's none until the player picks one, since nothing may suggest a group.
  pub readonly kind: Kind? = none,
  // The group's steps are counted from here, or its homes are nearer to here.
  pub readonly origin: Cell,
  pub readonly steps: Int = 0,
}
  claim 0 <= @turn <= @borders.size

pub fn Measurement.new(clues: [Clue], center: Cell) -> Measurement {
  claim result.center == center and result.border() is none and result.group() is none
  claim result.borders
    == clues.filter(it => it is :border(near, far) and (near.cell == center or far.cell == center))

  borders = clues.filter(clue => clue is :border(_, _) and clue.cells().has(center))
  Measurement { center, borders, origin: center }
}

pub fn Measurement.border(self) -> Clue? {
  if @turn == 0 { none } else { @borders[@turn - 1] }
}

// The two sides of the border that's showing. A plain measurement has none.
pub fn Measurement.sides(self) -> List<Patch> {
  if @border() is some(:border(near, far)) { [near, far] } else { [] }
}

// The cells that steps are counted from.
pub fn Measurement.origins(self) -> List<Cell> { @border()?.cells() else [@center] }

// Goes on to the next border, and after the last one to the plain measurement.
pub fn Measurement.next_border(edit self) {
  claim @center == old @center and @borders == old @borders
  claim @border() == @borders.get(old @turn)
  claim @turn == if old @turn == @borders.size { 0 } else { old @turn + 1 }

  if @borders.is_empty() { return }
  turn = if @turn < @borders.size { @turn + 1 } else { 0 }
  self = Measurement { center: @center, borders: @borders, turn, origin: @center }
}

pub fn Measurement.kinds(self) -> List<Kind> {
  Kind.all.filter(kind => kind.counts_steps or @border() is not none)
}

// After the last kind, there's no group.
pub fn Measurement.next_kind(self) -> Kind? {
  @kinds().first_where(kind => @kind is not some(picked) or Int(kind) > Int(picked))
}

pub fn Measurement.pick_kind(edit self, kind: Kind?) { @kind = kind }

// The steps from the origin to the farthest water.
pub fn Measurement.farthest(self, reef: Reef) -> Int {
  reef.water.map(cell => reef.steps(cell, @origin)).max() else panic("the center is in water")
}

// A number is only of use to a group that counts steps, so this begins one if need be.
pub fn Measurement.pick_steps(edit self, reef: Reef, steps: Int) {
  @steps = steps.clamp(0, @farthest(reef))
  if @kind?.counts_steps != true { @kind = :exactly }
}

// The farthest water may be a step nearer to this side than it was to the other.
pub fn Measurement.pick_side(edit self, reef: Reef, side: Cell) {
  @origin = side
  @steps = min(@steps, @farthest(reef))
}

// The side of the border that isn't the origin.
pub fn Measurement.other_side(self) -> Cell? { @origins().first_where(cell => cell != @origin) }

pub fn Measurement.group(self) -> Group? {
  match try @kind {
    :exactly => :exactly(@steps, @origin)
    :or_fewer => :or_fewer(@steps, @origin)
    :or_more => :or_more(@steps, @origin)
    :nearer => :nearer(@origin, try @other_side())
    :equally_far => :equally_far(@origin, try @other_side())
  }
}
