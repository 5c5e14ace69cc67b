// The shape of the distance rings. A wave spreads from each cell into those that are one step
// farther out, so a ring is made of arcs, which bow the way that the wave is going.
import math { pi }
import ../rules/grid { Cell, touches }
import ../rules/reef { Reef }
import ./layout { apothem, center_of }

// An arc across `cell`, clockwise between two angles around the center of `source`.
pub data Ripple { cell: Cell, source: Cell, from: F64, to: F64 }

// The radius of a ring's crest, and of the fainter arc behind it. The crest passes between a
// border's tab and the middle of its cell, which is left for a cross or a number.
pub const crest = 71.0
pub const wake = 61.0

pub fn ripples(reef: Reef, center: Cell, steps: Int, radius: F64) -> List<Ripple> {
  (inner, ring) = (reef.ring(center, steps - 1), reef.ring(center, steps))
  var found = List<Ripple>()
  for cell in ring {
    for source in inner.filter(it => touches(it, cell)) {
      way = (center_of(cell) - center_of(source)).angle()
      ends = [-1.0, 1.0].map(side => {
        // An arc goes on until it meets the ring's next one, or else stops short of the coral.
        spread = if ring.any(it => is_beside(it, source, cell, side)) {
          pi / 6.0
        } else if inner.any(it => is_beside(it, source, cell, side)) {
          pi / 3.0 - (apothem / radius).acos()
        } else {
          pi / 8.0
        }

        way + side * spread
      })

      found.push(Ripple { cell, source, from: ends[0], to: ends[1] })
    }
  }

  found
}

// Whether a cell flanks a step, on its right if `side` is 1 and on its left if that's -1.
fn is_beside(cell: Cell, from: Cell, to: Cell, side: F64) -> Bool {
  if not touches(cell, from) or not touches(cell, to) { return false }
  (ahead, aside) = (center_of(to) - center_of(from), center_of(cell) - center_of(from))
  (ahead.x * aside.y - ahead.y * aside.x) * side > 0.0
}
