// The smaller a reef is on the screen, the more of each cell its letters and numbers take up.

// `smallest` is the size of its smallest type, in the picture's units. The large print is for a
// maze that's 360 pixels wide, and is as much as a crowded cell can hold.
pub table Print | smallest: F64 {
  fine          | 12.0
  medium        | 19.0
  large         | 26.25
}

const legible_pixels = 9.0

// The finest print that can be read at this many pixels to a unit, or else the largest.
pub fn Print.at_scale(scale: F64) -> Print {
  Print.all.first_where(it => it.smallest * scale >= legible_pixels) else :large
}

// A length that grows with the print, from its fine value to its large one.
pub fn Print.between(self, fine: F64, large: F64) -> F64 {
  share = (@smallest - Print.fine.smallest) / (Print.large.smallest - Print.fine.smallest)
  fine * (1.0 - share) + large * share
}

// In the large print, all type is the same size.
pub fn Print.type_size(self, fine: F64) -> F64 { @between(fine, Print.large.smallest) }

expect [1.2, 0.75, 0.74, 0.47, 0.0].map(Print.at_scale) == [:fine, :fine, :medium, :large, :large]
