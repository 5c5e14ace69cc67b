import ../rules/depths { Depth, Dive }
import ../rules/generator { generate }
import ../rules/sketches { at }
import ./layout { Point, cell_under, polar }

fn Ripple.point(self, radius: F64, share: F64) -> Point {
  center_of(@source) + polar(@from + (@to - @from) * share, radius)
}

test "a ring is in all of its cells and no other, clear of their middles" (dive: Dive, pick: u8) {
  reef = generate(dive).reef
  center = reef.water[pick % reef.water.size]
  for radius in [crest, wake] {
    for steps in 1..reef.water.size {
      arcs = ripples(reef, center, steps, radius)
      expect Set.of(arcs.map(arc => arc.cell)) == Set.of(reef.ring(center, steps))
      for arc in arcs {
        for point in [0.01, 0.5, 0.99].map(share => arc.point(radius, share)) {
          expect cell_under(dive.depth, point) == arc.cell
          expect (point - center_of(arc.cell)).length() > 15.0
        }
      }
    }
  }
}

test "in open water, a ring's arcs join end to end" {
  reef = Reef.of(grid.cells(9, 9)) else panic("it's all water")
  arcs = ripples(reef, at("E5"), each(1..=4), crest)
  for arc in arcs {
    expect arcs.any(next => (next.point(crest, 0.0) - arc.point(crest, 1.0)).length() < 0.1)
  }
}
