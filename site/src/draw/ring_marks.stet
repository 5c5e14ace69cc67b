// Distance rings. Throughout, `age` is the seconds since they began to spread.
import browser
import ../rings { Rings }
import ../rules/grid { Cell, touches }
import ../rules/reef { Reef }
import ./arrangement { Number }
import ./layout { center_of, polar }
import ./lettering { Lettering }
import ./ripples { crest, ripples, wake }
import ./scenery { tile_size }
import ./shapes { Pen, faded, hexagon, ink, outline, trace_hexagon, trace_spot }

const steps_a_second = 8.0

// No fish has this color, so a ring can't be taken for one's crosses.
const foam = "#7deeff"

// Goes from 0 to 1 as the wave passes this distance.
fn arrival(steps: Int, age: F64) -> F64 {
  (age * steps_a_second - F64(steps) + 0.5).clamp(0.0, 1.0)
}

// Is 1 while the wave is at this distance, and fades behind it.
fn swell(steps: Int, age: F64) -> F64 {
  since_wave = age - F64(steps) / steps_a_second
  max(0.0, min(since_wave * 12.0, 1.15 - since_wave * 1.8))
}

pub fn draw_rings(pen: Pen, reef: Reef, rings: Rings, age: F64) {
  for cell in reef.water {
    faded(pen, arrival(reef.steps(cell, rings.center), age), () => draw_finding(pen, cell, rings))
  }

  trace_hexagon(pen, center_of(rings.center), tile_size - 4.0)
  outline(pen, 4.0, rings.color)
  for steps in 0..reef.water.size {
    if reef.ring(rings.center, steps).is_empty() { break }
    faded(
      pen,
      arrival(steps, age),
      () => draw_ring(pen, reef, rings.center, steps, swell(steps, age)),
    )
  }
}

fn draw_finding(pen: Pen, cell: Cell, rings: Rings) {
  center = center_of(cell)
  if rings.shaded.has(cell) {
    faded(pen, 0.45, () => hexagon(pen, center, tile_size, rings.color))
  }

  if rings.struck.has(cell) {
    // The red is inset where there's shading, so that both can be seen.
    hexagon(
      pen,
      center,
      if rings.shaded.has(cell) { 33.0 } else { tile_size },
      "rgb(150 32 58 / 0.62)",
    )
  }
}

fn draw_ring(pen: Pen, reef: Reef, center: Cell, steps: Int, glow: F64) {
  faded(pen, 0.25 * glow, () => {
    for cell in reef.ring(center, steps) { hexagon(pen, center_of(cell), tile_size, foam) }
  })

  for (radius, width, opacity) in [(wake, 2.0, 0.3), (crest, 3.5, 0.7)] {
    // It's all one path, so that the joins aren't painted twice.
    pen.begin_path()
    for arc in ripples(reef, center, steps, radius) {
      source = center_of(arc.source)
      start = source + polar(arc.from, radius)
      pen.move_to(start.x, start.y)
      pen.arc(source.x, source.y, radius, arc.from, arc.to)
    }

    faded(pen, opacity + 0.4 * glow, () => outline(pen, width * (1.0 + 0.6 * glow), foam))
  }
}

pub fn draw_numbers(pen: Pen, numbers: [Number], age: F64) {
  for number in numbers {
    faded(pen, arrival(number.count.steps, age), () => {
      trace_spot(pen, number.spot)
      pen.fill_style = ink
      pen.fill()
      outline(pen, 1.5, number.count.color)
      Lettering.write(pen, number.label(), number.count.color)
    })
  }
}
