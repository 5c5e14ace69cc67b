import browser
import ../rules/gardens { Fish }
import ../rules/grid { Cell }
import ../rules/reef { Reef }
import ../species { color_of }
import ./layout { Point, center_of, corner_angle, polar }
import ./scenery { tile_size }
import ./shapes { Pen, disc, faded, hexagon, ink, line, outline, trace_hexagon }

// The chosen fish's ruled-out homes go dark, so that what's left stands out.
pub fn draw_crosses(pen: Pen, reef: Reef, fish: Fish, open: [Cell]) {
  for cell in reef.water {
    if open.has(cell) { continue }
    hexagon(pen, center_of(cell), tile_size, "rgb(4 24 40 / 0.74)")
    faded(pen, 0.5, () => draw_cross(pen, center_of(cell), color_of(fish)))
  }
}

fn draw_cross(pen: Pen, center: Point, color: Str) {
  for arm in [Point { x: 9.0, y: 8.0 }, Point { x: 7.5, y: -9.0 }] {
    line(pen, [center - arm, center + arm], 3.0, color)
  }
}

// Homes that would be crossed out go pale, inside a dashed line. That's unlike a garden, a cross
// or a hint's red, and is the same whether or not the group is right.
pub fn draw_group(pen: Pen, fish: Fish, homes: [Cell]) {
  pen.save()
  pen.set_line_dash([8.0, 12.0])
  for cell in homes {
    hexagon(pen, center_of(cell), tile_size, "rgb(255 255 255 / 0.42)")
    trace_hexagon(pen, center_of(cell), tile_size - 2.0)
    outline(pen, 4.5, color_of(fish))
  }

  pen.restore()
}

// Each fish has its own corner of a cell, with a dot there while it could live in that cell. A fish
// with no crosses yet gets no dots, since they would only be clutter.
pub fn draw_dots(pen: Pen, reef: Reef, open: [List<Cell>]) {
  for fish, homes in open {
    if homes.size == reef.water.size or homes.size == 1 { continue }
    for cell in homes {
      dot = center_of(cell) + polar(corner_angle(fish), 34.0)
      disc(pen, dot, 6.0, ink)
      disc(pen, dot, 4.6, color_of(fish))
    }
  }
}
