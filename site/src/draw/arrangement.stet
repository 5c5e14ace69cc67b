// Shares out each cell among its clues, fish, verdicts and numbers. They're placed in that order,
// and each keeps clear of those before it.
import math { pi }
import ../lesson { Count }
import ../rules/clues { Clue, Patch }
import ../rules/gardens { Fish }
import ../rules/grid { Cell }
import ./layout { Label, Point, center_of, polar }
import ./spots { Obstacle, Spot, settle, spot_of }
import ./tokens { Token }

pub data Swimmer { fish: Fish, center: Point, size: F64 }
pub data Verdict { spot: Spot, is_kept: Bool }
pub data Number { count: Count, spot: Spot, label: Label }

pub type Arrangement {
  // There's one for each clue, in order, and the same goes for any verdicts.
  pub readonly tokens: List<Token>,
  pub readonly swimmers: List<Swimmer> = [],
  pub readonly verdicts: List<Verdict> = [],
  pub readonly numbers: List<Number> = [],
}

// It's far worse to cover a letter or a number than the edge of a shape.
const label_harm = 200.0
const shape_harm = 10.0

// `broken` is none until the clues can be judged.
pub fn arrange(
  clues: [Clue],
  located: [Patch],
  broken: List<Clue>?,
  counts: [Count],
) -> Arrangement {
  var plan = Arrangement { tokens: clues.map(Token.of) }
  plan.move_tokens(located.map(home => home.cell))
  for home in located { plan.add_fish(home) }
  if broken is some(wrong) { plan.add_verdicts(wrong) }
  plan.add_numbers(counts)
  plan
}

fn shapes(spots: [Spot]) -> List<Obstacle> {
  spots.map(spot => Obstacle { spot, harm: shape_harm })
}

fn writing(labels: [Label]) -> List<Obstacle> {
  labels.map(label => Obstacle { spot: spot_of(label), harm: label_harm })
}

fn taken_by(token: Token) -> List<Obstacle> { shapes(token.body()) + writing(token.labels()) }

// This allows for its bobbing.
fn Swimmer.body(self) -> Spot {
  Spot { center: @center, radius: 22.0 * @size + 2.0, core: Point { x: 12.0 * @size } }
}

fn Arrangement.taken_by_fish(self) -> List<Obstacle> { shapes(@swimmers.map(it => it.body())) }

// A border stays on its edge. Another clue goes to the bottom of its cell if a fish is there too.
fn Arrangement.move_tokens(edit self, homes: [Cell]) {
  borders = @tokens.filter(token => token.clue is :border(_, _))
  letters = writing(borders.flat_map(token => token.labels()))
  for edit token in @tokens {
    [cell] = token.clue.cells() else continue
    if homes.has(cell) { token.center.y += 22.0 }
    token.center = settle(token.body()[0], cell, letters).spot.center
  }
}

// A fish is as large as the room that the clues leave it.
fn Arrangement.add_fish(edit self, home: Patch) {
  obstacles = @tokens.flat_map(taken_by)
  choices = [1.0, 0.9, 0.8, 0.7, 0.6].map(size => {
    wanted = Swimmer { fish: home.fish, center: center_of(home.cell), size }
    fit = settle(wanted.body(), home.cell, obstacles)
    (Swimmer { ..wanted, center: fit.spot.center }, fit.cost - 200.0 * size)
  })

  (best, _) = choices.min_by(((_, cost)) => cost) else panic("there are five sizes")
  @swimmers.push(best)
}

// The turns away from a verdict's usual direction that are tried, in twelfths of a circle.
const detours = [0.0, 1.0, -1.0, 2.0, -2.0, 3.0, -3.0, 4.0, -4.0, 5.0, -5.0, 6.0]

// A tick or a cross goes to the upper right of its clue, if there's room.
fn Arrangement.add_verdicts(edit self, broken: [Clue]) {
  @verdicts = @tokens.map(token => {
    others = @tokens.filter(other => other.clue != token.clue)
    obstacles = writing(token.labels()) + others.flat_map(taken_by) + @taken_by_fish()
    choices = detours.map(turn => Spot {
      center: token.center + polar((turn - 1.5) * pi / 6.0, 28.3),
      radius: 10.5,
    })

    spot = choices.min_by(it => it.harm(obstacles)) else panic("there are twelve choices")
    Verdict { spot, is_kept: not broken.has(token.clue) }
  })
}

// A cell's numbers sit side by side in its middle, if there's room.
fn Arrangement.add_numbers(edit self, counts: [Count]) {
  var obstacles =
    @tokens.flat_map(taken_by) + @taken_by_fish() + shapes(@verdicts.map(it => it.spot))
  for at, count in counts {
    how_many = counts.count(other => other.cell == count.cell)
    index = counts[..at].count(other => other.cell == count.cell)
    radius = if how_many == 1 { 14.0 } else { 11.0 }
    center = center_of(count.cell) + Point { x: F64(2 * index + 1 - how_many) * radius }
    spot = settle(Spot { center, radius }, count.cell, obstacles).spot
    size = radius * (if count.steps < 10 { 1.35 } else { 1.15 })
    label = Label { text: "{count.steps}", center: spot.center, size }
    obstacles += shapes([spot]) + writing([label])
    @numbers.push(Number { count, spot, label })
  }
}
