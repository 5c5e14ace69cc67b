// Crowds each cell that has a clue, and checks that everything in it can still be made out. It
// samples points, and shares none of the arrangement's own geometry.
import /site/src/draw/arrangement { Arrangement, Swimmer, arrange }
import /site/src/draw/layout { Label, Point, cell_under, center_of }
import /site/src/draw/print { Print }
import /site/src/draw/spots { Spot }
import /site/src/draw/tokens { Token }
import /site/src/draw/verdicts { Verdict }
import /site/src/rings { Count, measuring_sides }
import /site/src/rules/clues { Patch }
import /site/src/rules/grid { Cell }
import /site/src/rules/puzzle { Puzzle }

// The player can put a fish in any cell, and it can get one number or two. That's tried on each
// clue's cell alone, and then on all of the water at once. Numbers are placed around the verdicts,
// so a cell is tried with every verdict, and with each of its own red marks alone.
pub fn fault_in(board: Puzzle) -> Literal? {
  var groups = List<List<Cell>>()
  for cell in Set.of(board.clues.flat_map(clue => clue.cells())) { groups.push([cell]) }
  for group in groups + [board.reef.water] {
    for (fish_count, how_many) in [(0, 1), (0, 2), (1, 1), (1, 2)] {
      located = group
        .filter(cell => groups.has([cell]))
        .flat_map(cell => List.filled(fish_count, Patch { fish: 0, cell }))
      counts =
        group.flat_map(cell => List.filled(how_many, Count { cell, steps: 10, color: "white" }))
      for print in Print.all {
        plan = arrange(board.clues, located, [], counts, print, has_ticks: true)
        if fault_of(plan, located) is some(fault) { return fault }
        [cell] = group else continue
        for clue in board.clues.filter(it => it.cells().has(cell)) {
          alone = arrange(board.clues, located, [clue], counts, print)
          if fault_of(alone, located) is some(fault) { return fault }
        }
      }
    }
  }

  fault_with_both_sides(board) else fault_in_verdicts(board)
}

// A real measurement mixes one digit with two, which can be placed differently. It's tried with
// no red mark, with just the border's, and with every clue's.
fn fault_with_both_sides(board: Puzzle) -> Literal? {
  for clue in board.clues {
    :border(near, far) = clue else continue
    counts = measuring_sides(board.reef, near.cell, near, far).counts
    for print in Print.all {
      for broken in [[], [clue], copy board.clues] {
        plan = arrange(board.clues, [], broken, counts, print)
        if fault_of(plan, []) is some(fault) { return fault }
      }
    }
  }

  none
}

// A fish moves the size or dispute in its cell, so this tries every set of those cells. It also
// tries two fish in each pair of clues' cells that touch.
fn fault_in_verdicts(board: Puzzle) -> Literal? {
  var placings: List<List<Cell>> = [[]]
  for clue in board.clues {
    [cell] = clue.cells() else continue
    placings += placings.filter(it => it.size < board.fish_count()).map(it => it + [cell])
  }

  cells = board.clues.flat_map(clue => clue.cells())
  for at, cell in cells {
    placings += cells[..at].filter(other => grid.touches(other, cell)).map(other => [other, cell])
  }

  for homes in placings {
    if fault_with_fish_in(board, homes) is some(fault) { return fault }
  }

  none
}

// With fish in these cells, every verdict can be seen, and it's plain which clue it's for.
pub fn fault_with_fish_in(board: Puzzle, homes: [Cell]) -> Literal? {
  located = List.filled_by(homes.size, fish => Patch { fish, cell: homes[fish] })
  for print in Print.all {
    plan = arrange(board.clues, located, [], [], print, has_ticks: true)
    judged = plan.verdicts.map(it => it.clue)
    if judged.size != board.clues.size or not board.clues.all(clue => judged.has(clue)) {
      return "a clue has no verdict"
    }

    for at, verdict in plan.verdicts {
      if fault_of_verdict(verdict, plan.tokens, plan.verdicts[..at]) is some(fault) { return fault }
    }

    if fault_of(plan, located) is some(fault) { return fault }
  }

  none
}

fn fault_of_verdict(verdict: Verdict, tokens: [Token], earlier: [Verdict]) -> Literal? {
  badge = verdict.spot

  // Each has an outline, which reaches one unit farther.
  for other in earlier {
    if distance(other.spot, badge.center) < badge.radius + 2.0 {
      return "a verdict can cover another"
    }
  }

  own = tokens.first_where(it => it.clue == verdict.clue) else panic("every clue is drawn")
  gap = distance_to_paint(own, badge.center)
  if gap > 2.0 * badge.radius { return "a verdict can be far from its clue" }
  if tokens.any(other => other != own and distance_to_paint(other, badge.center) <= gap) {
    return "a verdict can be nearer to another clue"
  }

  none
}

// A border's fence runs 21 units each way along its edge, and is 16 thick.
fn distance_to_paint(token: Token, point: Point) -> F64 {
  var parts = token.body()
  if token.clue.cells() is [near, far] {
    across = center_of(far) - center_of(near)
    along = Point { x: -across.y, y: across.x } / across.length()
    parts += [-21.0, 21.0].map(reach => Spot { center: token.center + along * reach, radius: 8.0 })
  }

  parts.map(part => distance(part, point)).min() else panic("a clue has a body")
}

fn fault_of(plan: Arrangement, located: [Patch]) -> Literal? {
  // These are in the order that they're painted.
  var layers = plan.tokens.map(token => (token.body(), token.labels()))
  for verdict in plan.verdicts { layers.push(([verdict.spot], [])) }
  for at, fish in plan.swimmers {
    if cell_under(:maze, fish.center) != located[at].cell { return "a fish is out of its cell" }
    if layers.any(((spots, _)) => covers(spots, features_of(fish))) {
      return "a clue can hide a fish"
    }
  }

  for number in plan.numbers {
    if cell_under(:maze, number.spot.center) != number.count.cell {
      return "a number is out of its cell"
    }

    layers.push(([number.spot], [number.label()]))
  }

  var inked = List<Point>()
  for (spots, labels) in layers {
    if covers(spots, inked) { return "a letter or a number can be hidden" }
    inked += labels.flat_map(points_of)
  }

  none
}

// Its eye and the root of its tail, whichever way it faces, and its middle, back and belly.
fn features_of(fish: Swimmer) -> List<Point> {
  features = [(-20.0, -4.0), (20.0, -4.0), (0.0, 0.0), (0.0, -16.0), (0.0, 16.0)]
  features.map(((x, y)) => fish.center + Point { x, y } * fish.size)
}

fn points_of(label: Label) -> List<Point> {
  shares = [-0.3, 0.0, 0.3]
  shares.flat_map(across => shares.map(down => {
    label.center + Point { x: across * F64(label.text.size), y: down } * label.size
  }))
}

fn covers(spots: [Spot], points: [Point]) -> Bool {
  spots.any(spot => points.any(point => distance(spot, point) < 0.0))
}

// How far a point is outside a spot.
fn distance(spot: Spot, point: Point) -> F64 {
  (low, high) = (spot.center - spot.core, spot.center + spot.core)
  gap = point - Point { x: point.x.clamp(low.x, high.x), y: point.y.clamp(low.y, high.y) }
  (gap.x * gap.x + gap.y * gap.y).sqrt() - spot.radius
}
