// A reef's open water, and how many steps it takes to swim between any two of its cells.
import ./grid { Cell, cell_count, touches }

const unreached = -1

pub type Reef { pub readonly water: List<Cell>, distances: List<List<Int>> }
  claim is_in_order(@water)
  claim @distances.size == cell_count
  claim every steps in @distances { steps.size == cell_count }
  claim every start in @water { are_steps_from(@water, start, @distances[start]) }

// So no cell is listed twice, or counted twice in a garden.
fn is_in_order(water: [Cell]) -> Bool {
  claim result == every at in 1..water.size { water[at - 1] < water[at] }

  for at in 1..water.size {
    if water[at - 1] >= water[at] { return false }
  }

  true
}

// The counts begin at 0, never jump between touching cells, and can always be followed back down.
// `Reef.route` and `no_swim_is_shorter` show that this makes them the fewest steps.
spec fn are_steps_from(water: [Cell], start: Cell, steps: [Int]) -> Bool {
  steps.size == cell_count
    and steps[start] == 0
    and (every cell in water { cell == start or has_way_back(water, steps, cell) })
    and every cell in water { leads_on(water, steps, cell) }
}

spec fn has_way_back(water: [Cell], steps: [Int], cell: Cell) -> Bool {
  steps.size == cell_count
    and any back in water { touches(back, cell) and 0 <= steps[back] == steps[cell] - 1 }
}

spec fn leads_on(water: [Cell], steps: [Int], cell: Cell) -> Bool {
  steps.size == cell_count and every next in water {
    if touches(cell, next) { 0 <= steps[next] <= steps[cell] + 1 }
  }
}

// Spreads out from `start` a ring at a time. Returns none if coral cuts off some of the water.
fn measure_from(water: [Cell], start: Cell) -> List<Int>? {
  claim if result is some(found) { are_steps_from(water, start, found) }

  var steps = List.filled(cell_count, unreached), radius = 0
  steps[start] = 0
  while water.any(cell => steps[cell] == radius) {
    invariant steps.size == cell_count and steps[start] == 0 and radius >= 0
    invariant every cell in water { unreached <= steps[cell] <= radius }
    invariant every cell in water {
      cell == start or steps[cell] == unreached or has_way_back(water, steps, cell)
    }

    invariant every cell in water {
      if 0 <= steps[cell] < radius { leads_on(water, steps, cell) }
    }

    steps = with_next_ring(water, steps, radius)
    radius += 1
  }

  if water.any(cell => steps[cell] == unreached) { return none }
  steps
}

fn with_next_ring(water: [Cell], steps: [Int], radius: Int) -> List<Int> {
  ring = water.filter(cell => steps[cell] == radius)
  List.filled_by(cell_count, cell => {
    is_next = steps[cell] == unreached and water.has(cell) and ring.any(it => touches(it, cell))
    if is_next { radius + 1 } else { steps[cell] }
  })
}

// Returns none unless a fish can swim from each cell of the water to every other.
pub fn Reef.of(water: [Cell]) -> Reef? {
  require is_in_order(water)
  claim if result is some(reef) { reef.water == water }

  var distances = List.filled(cell_count, List.filled(cell_count, unreached))
  for start in water { distances[start] = try measure_from(water, start) }
  Reef { water, distances }
}

// The fewest steps between two cells of open water.
pub fn Reef.steps(self, from: Cell, to: Cell) -> Int { @distances[from][to] }

// The water that's exactly this many steps from `center`.
pub fn Reef.ring(self, center: Cell, steps: Int) -> List<Cell> {
  claim every cell: Cell {
    result.has(cell) == (@water.has(cell) and @steps(cell, center) == steps)
  }

  @water.filter(cell => @steps(cell, center) == steps)
}

// A swim stays in open water, and each of its steps is to a touching cell.
pub spec fn is_swim(reef: Reef, cells: [Cell], from: Cell, to: Cell) -> Bool {
  cells.size > 0
    and cells[0] == from
    and cells[cells.size - 1] == to
    and (every cell in cells { reef.water.has(cell) })
    and every at in 1..cells.size { touches(cells[at - 1], cells[at]) }
}

// One of the shortest swims between two cells, including both of them.
pub fn Reef.route(self, from: Cell, to: Cell) -> List<Cell> {
  require @water.has(from) and @water.has(to)
  claim is_swim(self, result, from, to)
  claim result.size - 1 == @steps(from, to)
  claim every at, cell in result { @steps(from, cell) == at }

  if to == from { return [from] }
  var cells = @route(from, @step_back(from, to))
  cells.push(to)
  cells
}

// The cell before `to` on its route.
pub fn Reef.step_back(self, from: Cell, to: Cell) -> Cell {
  require @water.has(from) and @water.has(to) and from != to
  claim @water.has(result)
    and touches(result, to)
    and 0 <= @steps(from, result) == @steps(from, to) - 1

  @water.first_where(cell => touches(cell, to) and @steps(from, cell) < @steps(from, to))
    else panic("every cell has a way back")
}

pub proof fn no_swim_is_shorter(reef: Reef, cells: [Cell], from: Cell, to: Cell) {
  require is_swim(reef, cells, from, to)
  claim reef.steps(from, to) <= cells.size - 1

  if cells.size > 1 {
    no_swim_is_shorter(reef, cells[..cells.size - 1], from, cells[cells.size - 2])
  }
}
