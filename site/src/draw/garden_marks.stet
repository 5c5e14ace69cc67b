import browser
import ../rules/gardens { Fish }
import ../rules/grid { Cell, touches }
import ../rules/survey { Plot }
import ../species { color_of, species_of }
import ./layout { Point, apothem, center_of, corner_angle, polar, radius }
import ./scenery { tile_size }
import ./shapes { Pen, faded, hexagon, line, placed, trace_hexagon }

pub fn draw_plot(pen: Pen, plot: Plot, plots: [Plot]) {
  center = center_of(plot.cell)
  match plot.tenure {
    :owned(fish) => {
      faded(pen, 0.6, () => hexagon(pen, center, tile_size, species_of(fish).garden_color))
      joined = plots.filter(other => touches(plot.cell, other.cell) and other.tenure == plot.tenure)
      draw_fence(pen, center, joined.map(other => other.cell), fish)
    }
    :disputed(tied) => faded(pen, 0.45, () => draw_stripes(pen, center, tied))
  }
}

// Outlines each edge of a cell that doesn't lead to more of its garden.
fn draw_fence(pen: Pen, center: Point, joined: [Cell], fish: Fish) {
  is_joined = List.filled_by(6, edge => {
    beyond = center + polar(corner_angle(edge), radius) + polar(corner_angle(edge + 1), radius)
    joined.any(cell => (center_of(cell) - beyond).length() < apothem)
  })

  for edge in 0..6 {
    if is_joined[edge] { continue }
    start = fence_post(edge, -1, is_joined[(edge + 5) % 6])
    end = fence_post(edge + 1, 1, is_joined[(edge + 1) % 6])
    line(pen, [center + start, center + end], 3.0, color_of(fish))
  }
}

// A fence stands a little inside its cell. It ends at a corner, or else on the edge that's shared
// with the next cell of the garden, where it meets that one's fence.
fn fence_post(corner: Int, direction: Int, meets_next_cell: Bool) -> Point {
  inward = if meets_next_cell { corner + 2 * direction } else { corner + 3 }
  polar(corner_angle(corner), radius) + polar(corner_angle(inward), 4.0)
}

fn draw_stripes(pen: Pen, center: Point, tied: [Fish]) {
  placed(pen, center, 0.0, () => {
    trace_hexagon(pen, Point {}, tile_size - 3.0)
    pen.clip()
    for stripe in 0..12 {
      x = F64(stripe) * 12.0 - 66.0
      ends = [Point { x: x + 50.0, y: -50.0 }, Point { x: x - 50.0, y: 50.0 }]
      line(pen, ends, 3.5, color_of(tied[stripe % tied.size]))
    }
  })
}
