// Shares out each cell among its clues, fish, verdicts and numbers. They're placed in that order,
// and each keeps clear of those before it.
import math { pi }
import ../rings { Count }
import ../rules/clues { Clue, Patch }
import ../rules/gardens { Fish }
import ../rules/grid { Cell }
import ./layout { Label, Point, center_of, polar }
import ./print { Print }
import ./spots { Fit, Obstacle, Spot, settle, spot_of }
import ./tokens { Token }

pub data Swimmer { fish: Fish, center: Point, size: F64 }
pub data Verdict { spot: Spot, is_kept: Bool }
pub data Number { count: Count, spot: Spot, type_size: F64 }

pub type Arrangement {
  // Borders come first, so that a size is painted over their tabs. The verdicts keep this order.
  pub readonly tokens: List<Token>,
  pub readonly swimmers: List<Swimmer> = [],
  pub readonly verdicts: List<Verdict> = [],
  pub readonly numbers: List<Number> = [],
}

// It's far worse to cover a letter or a number than the edge of a shape.
const label_harm = 200.0
const shape_harm = 10.0

// Each broken clue gets a cross. With `has_ticks`, each of the others gets a tick.
pub fn arrange(
  clues: [Clue],
  located: [Patch],
  broken: [Clue],
  counts: [Count],
  print: Print,
  has_ticks: Bool = false,
) -> Arrangement {
  layered = clues.sorted_by(clue => clue is not :border(_, _))
  var plan = Arrangement { tokens: layered.map(clue => Token.of(clue, print)) }
  plan.move_tokens(located.map(home => home.cell))
  for home in located { plan.add_fish(home) }
  if has_ticks or not broken.is_empty() { plan.add_verdicts(broken) }
  plan.add_numbers(counts, print)

  // A tick that waits still keeps its room, so numbers sit the same whichever clues are broken.
  if not has_ticks { plan.verdicts.retain(it => not it.is_kept) }
  plan
}

fn shapes(spots: [Spot]) -> List<Obstacle> {
  spots.map(spot => Obstacle { spot, harm: shape_harm })
}

fn writing(labels: [Label]) -> List<Obstacle> {
  labels.map(label => Obstacle { spot: spot_of(label), harm: label_harm })
}

fn taken_by(token: Token) -> List<Obstacle> { shapes(token.body()) + writing(token.labels()) }

// This allows for its bobbing.
fn Swimmer.body(self) -> Spot {
  Spot { center: @center, radius: 22.0 * @size + 2.0, core: Point { x: 12.0 * @size } }
}

fn Arrangement.taken_by_fish(self) -> List<Obstacle> { shapes(@swimmers.map(it => it.body())) }

// A border stays on its edge. Another clue goes to the bottom of its cell if a fish is there too.
fn Arrangement.move_tokens(edit self, homes: [Cell]) {
  borders = @tokens.filter(token => token.clue is :border(_, _))
  letters = writing(borders.flat_map(token => token.labels()))
  for edit token in @tokens {
    [cell] = token.clue.cells() else continue
    if homes.has(cell) { token.center.y += 22.0 }
    token.center = settle(token.body()[0], cell, letters).spot.center
  }
}

// A fish is as large as the room that the clues leave it.
fn Arrangement.add_fish(edit self, home: Patch) {
  obstacles = @tokens.flat_map(taken_by)
  choices = [1.0, 0.9, 0.8, 0.7, 0.6].map(size => {
    wanted = Swimmer { fish: home.fish, center: center_of(home.cell), size }
    fit = settle(wanted.body(), home.cell, obstacles)
    (Swimmer { ..wanted, center: fit.spot.center }, fit.cost - 200.0 * size)
  })

  (best, _) = choices.min_by(((_, cost)) => cost) else panic("there are five sizes")
  @swimmers.push(best)
}

// A tick or a cross goes to the upper right of its clue, if there's room.
fn Arrangement.add_verdicts(edit self, broken: [Clue]) {
  choices = @tokens.map(token => spots_beside(token, @tokens))

  // Each gets a spot as if there were no fish, so that an audit can try every case in which one
  // might find none. Then it makes way for the fish, and can always stay where it is.
  var spots = List<Spot>()
  for own in choices { spots.push(best_free(own, spots, [])) }
  for at, own in choices {
    spots.remove(at)
    spots.insert(at, best_free(own, spots, @taken_by_fish()))
  }

  for at, token in @tokens {
    @verdicts.push(Verdict { spot: spots[at], is_kept: not broken.has(token.clue) })
  }
}

// The turns away from a verdict's usual direction that are tried, in twelfths of a circle.
const detours = [0.0, 1.0, -1.0, 2.0, -2.0, 3.0, -3.0, 4.0, -4.0, 5.0, -5.0, 6.0]

// The ways from a clue to its verdict, best first. Only a crowded clue needs the later ones, which
// are between those turns, or farther out, or closer in.
const bearings = [1.0, 1.1, 0.8].flat_map(share => [0.0, 0.5].flat_map(more => {
  detours.map(turn => polar((turn + more - 1.5) * pi / 6.0, share))
}))

// A verdict keeps this far from other clues, if that covers nothing.
const elbow_room = 15.0

// Where a verdict can go without being taken for another clue's, and how bad each place is.
fn spots_beside(token: Token, tokens: [Token]) -> List<Fit> {
  others =
    tokens.filter(it => it.clue != token.clue and (it.center - token.center).length() < 120.0)
  obstacles = writing(token.labels()) + others.flat_map(taken_by)
  bearings
    .map(way => Spot { center: token.center + way * token.print.between(28.3, 37.0), radius: 10.5 })
    .filter(
      spot => token.gap(spot) < spot.radius and others.all(other => token.is_nearer(spot, other))
    )
    .map(spot => {
      closeness = others.sum(other => max(0.0, elbow_room - other.gap(spot)))
      Fit { spot, cost: spot.harm(obstacles) + closeness }
    })
}

// The gap leaves room for both verdicts' outlines.
fn best_free(choices: [Fit], taken: [Spot], fish: [Obstacle]) -> Spot {
  free = choices.filter(it => taken.all(other => it.spot.gap(other) > 2.0))
  free.min_by(it => it.cost + it.spot.harm(fish))?.spot else panic("every reef has been audited")
}

fn Arrangement.add_numbers(edit self, counts: [Count], print: Print) {
  fixed = @tokens.flat_map(taken_by) + @taken_by_fish() + shapes(@verdicts.map(it => it.spot))
  wanted = List.filled_by(counts.size, at => centered_number(counts, at, print))
  for number in wanted { @numbers.push(number.settled(fixed, @numbers)) }

  // An early number may have taken the room that a later one needed, so each gets a second turn.
  for at, number in wanted {
    if @numbers[at] == number { continue }
    @numbers.remove(at)
    @numbers.insert(at, number.settled(fixed, @numbers))
  }
}

// A cell's numbers sit side by side in its middle, if there's room.
fn centered_number(counts: [Count], at: Int, print: Print) -> Number {
  count = counts[at]
  how_many = counts.count(other => other.cell == count.cell)
  index = counts[..at].count(other => other.cell == count.cell)
  fine_radius = if how_many == 1 { 14.0 } else { 11.0 }
  (stretch, share) = if count.steps < 10 { (0.0, 1.35) } else { (5.0, 1.15) }
  (radius, core) = (print.between(fine_radius, 13.5), Point { x: print.between(0.0, stretch) })
  center = center_of(count.cell) + Point { x: F64(2 * index + 1 - how_many) * (radius + core.x) }
  Number {
    count,
    spot: Spot { center, radius, core },
    type_size: print.type_size(fine_radius * share),
  }
}

fn Number.settled(self, fixed: [Obstacle], others: [Number]) -> Number {
  near =
    others.filter(it => it.count.cell == @count.cell or grid.touches(it.count.cell, @count.cell))
  obstacles = shapes(near.map(it => it.spot)) + writing(near.map(it => it.label())) + fixed
  Number { ..self, spot: settle(@spot, @count.cell, obstacles).spot }
}

pub fn Number.label(self) -> Label {
  Label { text: "{@count.steps}", center: @spot.center, size: @type_size }
}
