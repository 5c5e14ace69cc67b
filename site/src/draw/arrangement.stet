// Shares out each cell among its clues, fish, verdicts and numbers. They're placed in that order,
// and each keeps clear of those before it.
import ../rings { Count }
import ../rules/clues { Clue, Patch }
import ../rules/gardens { Fish }
import ../rules/grid { Cell }
import ./layout { Label, Point, center_of }
import ./print { Print }
import ./spots { Obstacle, Spot, settle, shapes, writing }
import ./tokens { Token }
import ./verdicts { Verdict, verdicts_on }

pub data Swimmer { fish: Fish, center: Point, size: F64 }
pub data Number { count: Count, spot: Spot, type_size: F64 }

pub type Arrangement {
  // Borders come first, so that a size is painted over their tabs.
  pub readonly tokens: List<Token>,
  pub readonly swimmers: List<Swimmer> = [],
  pub readonly verdicts: List<Verdict> = [],
  pub readonly numbers: List<Number> = [],
}

// Each broken clue gets a red mark. With `has_ticks`, each of the others gets a tick.
pub fn arrange(
  clues: [Clue],
  located: [Patch],
  broken: [Clue],
  counts: [Count],
  print: Print,
  has_ticks: Bool = false,
) -> Arrangement {
  layered = clues.sorted_by(clue => clue is not :border(_, _))
  var plan = Arrangement { tokens: layered.map(clue => Token.of(clue, print)) }
  plan.move_tokens(located.map(home => home.cell))
  for home in located { plan.add_fish(home) }
  if has_ticks or not broken.is_empty() {
    plan.verdicts = verdicts_on(plan.tokens, broken, plan.taken_by_fish())
  }

  plan.add_numbers(counts, print)

  // A tick that waits still keeps its room, so numbers sit the same whichever clues are broken.
  if not has_ticks { plan.verdicts.retain(it => not it.is_kept) }
  plan
}

// This allows for its bobbing.
fn Swimmer.body(self) -> Spot {
  Spot { center: @center, radius: 22.0 * @size + 2.0, core: Point { x: 12.0 * @size } }
}

fn Arrangement.taken_by_fish(self) -> List<Obstacle> { shapes(@swimmers.map(it => it.body())) }

// A border stays on its edge. Another clue goes to the bottom of its cell if a fish is there too.
fn Arrangement.move_tokens(edit self, homes: [Cell]) {
  borders = @tokens.filter(token => token.clue is :border(_, _))
  letters = writing(borders.flat_map(token => token.labels()))
  for edit token in @tokens {
    [cell] = token.clue.cells() else continue
    if homes.has(cell) { token.center.y += 22.0 }
    token.center = settle(token.body()[0], cell, letters).spot.center
  }
}

// A fish is as large as the room that the clues leave it.
fn Arrangement.add_fish(edit self, home: Patch) {
  obstacles = @tokens.flat_map(token => token.obstacles())
  choices = [1.0, 0.9, 0.8, 0.7, 0.6].map(size => {
    wanted = Swimmer { fish: home.fish, center: center_of(home.cell), size }
    fit = settle(wanted.body(), home.cell, obstacles)
    (Swimmer { ..wanted, center: fit.spot.center }, fit.cost - 200.0 * size)
  })

  (best, _) = choices.min_by(((_, cost)) => cost) else panic("there are five sizes")
  @swimmers.push(best)
}

fn Arrangement.add_numbers(edit self, counts: [Count], print: Print) {
  fixed = @tokens.flat_map(token => token.obstacles())
    + @taken_by_fish()
    + shapes(@verdicts.map(it => it.spot))
  wanted = List.filled_by(counts.size, at => centered_number(counts, at, print))
  for number in wanted { @numbers.push(number.settled(fixed, @numbers)) }

  // An early number may have taken the room that a later one needed, so each gets a second turn.
  for at, number in wanted {
    if @numbers[at] == number { continue }
    @numbers.remove(at)
    @numbers.insert(at, number.settled(fixed, @numbers))
  }
}

// A cell's numbers sit side by side in its middle, if there's room.
fn centered_number(counts: [Count], at: Int, print: Print) -> Number {
  count = counts[at]
  how_many = counts.count(other => other.cell == count.cell)
  index = counts[..at].count(other => other.cell == count.cell)
  fine_radius = if how_many == 1 { 14.0 } else { 11.0 }
  (stretch, share) = if count.steps < 10 { (0.0, 1.35) } else { (5.0, 1.15) }
  (radius, core) = (print.between(fine_radius, 13.5), Point { x: print.between(0.0, stretch) })
  center = center_of(count.cell) + Point { x: F64(2 * index + 1 - how_many) * (radius + core.x) }
  Number {
    count,
    spot: Spot { center, radius, core },
    type_size: print.type_size(fine_radius * share),
  }
}

fn Number.settled(self, fixed: [Obstacle], others: [Number]) -> Number {
  near =
    others.filter(it => it.count.cell == @count.cell or grid.touches(it.count.cell, @count.cell))
  obstacles = shapes(near.map(it => it.spot)) + writing(near.map(it => it.label())) + fixed
  Number { ..self, spot: settle(@spot, @count.cell, obstacles).spot }
}

pub fn Number.label(self) -> Label {
  Label { text: "{@count.steps}", center: @spot.center, size: @type_size }
}
