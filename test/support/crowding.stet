// Crowds each cell that has a clue, and checks that everything in it can still be made out. The
// shapes that it looks at are the ones that get painted, such as Token.body. But it samples points
// and has its own distances, so that it shares no slip with the code that keeps the shapes apart.
import /site/src/draw/arrangement { Arrangement, Swimmer, arrange }
import /site/src/draw/layout { Label, Point, cell_under, center_of }
import /site/src/draw/print { Print }
import /site/src/draw/spots { Spot }
import /site/src/draw/tokens { Token }
import /site/src/draw/verdicts { Verdict }
import /site/src/rings { Count, measuring_sides }
import /site/src/rules/clues { Clue, Patch }
import /site/src/rules/grid { Cell }
import /site/src/rules/puzzle { Puzzle }

// Each check fails with the first thing that it finds wrong.
pub data Fault { words: Text }

pub fn check_every_crowd(board: Puzzle) {
  for crowd in crowds_on_clues(board) + crowds_with_both_sides(board) {
    for print in Print.all {
      plan = arrange(
        board.clues,
        crowd.fish,
        crowd.broken,
        crowd.counts,
        print,
        has_ticks: crowd.has_ticks,
      )
      check_nothing_is_hidden(plan, crowd.fish)
    }
  }

  for homes in homes_that_move_verdicts(board) { check_verdicts(board, homes) }
}

// What's on the reef besides its clues.
data Crowd {
  fish: List<Patch> = [],
  counts: List<Count>,
  broken: List<Clue> = [],
  has_ticks: Bool = false,
}

// Each clue's cell is crowded alone, and then all of the water at once. Numbers are placed around
// the verdicts, so a cell is tried with every verdict, and with each of its own red marks alone.
fn crowds_on_clues(board: Puzzle) -> List<Crowd> {
  clue_cells = Set.of(board.clues.flat_map(clue => clue.cells()))
  var crowds = List<Crowd>()
  for cell in clue_cells {
    own_clues = board.clues.filter(clue => clue.cells().has(cell))
    for crowd in crowds_in([cell], [cell]) {
      crowds += own_clues.map(clue => Crowd { ..crowd, broken: [clue], has_ticks: false })
      crowds.push(crowd)
    }
  }

  water = board.reef.water
  crowds + crowds_in(water, water.filter(cell => clue_cells.has(cell)))
}

// Each of `numbered` gets one number or two. That's tried with a fish in each of `homes`, and with
// none.
fn crowds_in(numbered: [Cell], homes: [Cell]) -> List<Crowd> {
  fish = homes.map(cell => Patch { fish: 0, cell })
  [1, 2].flat_map(numbers_each => {
    counts = numbered.flat_map(cell => List.filled(numbers_each, Count {
      cell,
      steps: 10,
      color: "white",
    }))

    [Crowd { counts, has_ticks: true }, Crowd { fish, counts, has_ticks: true }]
  })
}

// A real measurement mixes one digit with two, which can be placed differently. It's tried with
// no red mark, with just the border's, and with every clue's.
fn crowds_with_both_sides(board: Puzzle) -> List<Crowd> {
  var crowds = List<Crowd>()
  for clue in board.clues {
    :border(near, far) = clue else continue
    counts = measuring_sides(board.reef, near.cell, near, far).counts
    for broken in [[], [clue], copy board.clues] { crowds.push(Crowd { counts, broken }) }
  }

  crowds
}

// A fish moves the size or dispute in its cell, so this has every set of those cells. It also has
// each pair of clues' cells that touch.
fn homes_that_move_verdicts(board: Puzzle) -> List<List<Cell>> {
  var placings: List<List<Cell>> = [[]]
  for clue in board.clues {
    [cell] = clue.cells() else continue
    placings += placings.filter(it => it.size < board.fish_count()).map(it => it + [cell])
  }

  cells = board.clues.flat_map(clue => clue.cells())
  for at, cell in cells {
    placings += cells[..at].filter(other => grid.touches(other, cell)).map(other => [other, cell])
  }

  placings
}

// With fish in these cells, every verdict can be seen, and it's plain which clue it's for.
pub fn check_verdicts(board: Puzzle, homes: [Cell]) {
  located = List.filled_by(homes.size, fish => Patch { fish, cell: homes[fish] })
  for print in Print.all {
    plan = arrange(board.clues, located, [], [], print, has_ticks: true)
    judged = plan.verdicts.map(it => it.clue)
    if judged.size != board.clues.size or not board.clues.all(clue => judged.has(clue)) {
      fail Fault { words: "a clue has no verdict" }
    }

    check_apart(plan.verdicts)
    for verdict in plan.verdicts { check_beside_own_clue(verdict, plan.tokens) }
    check_nothing_is_hidden(plan, located)
  }
}

// Each has an outline, which reaches one unit farther.
fn check_apart(verdicts: [Verdict]) {
  for at, verdict in verdicts {
    badge = verdict.spot
    if verdicts[..at].any(other => distance(other.spot, badge.center) < badge.radius + 2.0) {
      fail Fault { words: "a verdict can cover another" }
    }
  }
}

fn check_beside_own_clue(verdict: Verdict, tokens: [Token]) {
  badge = verdict.spot
  own = tokens.first_where(it => it.clue == verdict.clue) else panic("every clue is drawn")
  gap = distance_to_paint(own, badge.center)
  if gap > 2.0 * badge.radius { fail Fault { words: "a verdict can be far from its clue" } }
  if tokens.any(other => other != own and distance_to_paint(other, badge.center) <= gap) {
    fail Fault { words: "a verdict can be nearer to another clue" }
  }
}

fn check_nothing_is_hidden(plan: Arrangement, located: [Patch]) {
  // These are in the order that they're painted.
  var layers = plan.tokens.map(token => (token.body(), token.labels()))
  for verdict in plan.verdicts { layers.push(([verdict.spot], [])) }
  for at, fish in plan.swimmers {
    if cell_under(:maze, fish.center) != located[at].cell {
      fail Fault { words: "a fish is out of its cell" }
    }

    if layers.any(((spots, _)) => covers(spots, features_of(fish))) {
      fail Fault { words: "a clue can hide a fish" }
    }
  }

  for number in plan.numbers {
    if cell_under(:maze, number.spot.center) != number.count.cell {
      fail Fault { words: "a number is out of its cell" }
    }

    layers.push(([number.spot], [number.label()]))
  }

  var inked = List<Point>()
  for (spots, labels) in layers {
    if covers(spots, inked) { fail Fault { words: "a letter or a number can be hidden" } }
    inked += labels.flat_map(points_of)
  }
}

// Its eye and the root of its tail, whichever way it faces, and its middle, back and belly.
fn features_of(fish: Swimmer) -> List<Point> {
  features = [(-20.0, -4.0), (20.0, -4.0), (0.0, 0.0), (0.0, -16.0), (0.0, 16.0)]
  features.map(((x, y)) => fish.center + Point { x, y } * fish.size)
}

fn points_of(label: Label) -> List<Point> {
  shares = [-0.3, 0.0, 0.3]
  shares.flat_map(across => shares.map(down => {
    label.center + Point { x: across * F64(label.text.size), y: down } * label.size
  }))
}

fn covers(spots: [Spot], points: [Point]) -> Bool {
  spots.any(spot => points.any(point => distance(spot, point) < 0.0))
}

// A border's fence runs 21 units each way along its edge, and is 16 thick.
fn distance_to_paint(token: Token, point: Point) -> F64 {
  var parts = token.body()
  if token.clue.cells() is [near, far] {
    across = center_of(far) - center_of(near)
    along = Point { x: -across.y, y: across.x } / across.length()
    parts += [-21.0, 21.0].map(reach => Spot { center: token.center + along * reach, radius: 8.0 })
  }

  parts.map(part => distance(part, point)).min() else panic("a clue has a body")
}

// How far a point is outside a spot.
fn distance(spot: Spot, point: Point) -> F64 {
  (low, high) = (spot.center - spot.core, spot.center + spot.core)
  gap = point - Point { x: point.x.clamp(low.x, high.x), y: point.y.clamp(low.y, high.y) }
  (gap.x * gap.x + gap.y * gap.y).sqrt() - spot.radius
}
