// The rock, water and coral, which never change during a dive.
import browser
import math { tau }
import random { Rng }
import ../rules/grid { Cell }
import ../rules/reef { Reef }
import ./layout { Point, center_of, polar, radius }
import ./shapes { Pen, disc, hexagon, line, outline }

pub const tile_size = radius - 2.0

const coral_hues = [348, 8, 325, 285, 20]

pub fn draw_scenery(pen: Pen, board: [Cell], reef: Reef, seed: Int) {
  var rng = random.new(seed)
  coral = board.filter(cell => not reef.water.has(cell))
  for cell in board {
    draw_boulders(pen, center_of(cell), 46.0, "#12304a", edit rng)
  }

  for cell in board {
    draw_boulders(pen, center_of(cell), 37.0, "#233655", edit rng)
  }

  for cell in reef.water { hexagon(pen, center_of(cell), radius + 3.0, "#0c4a5e") }
  for cell in reef.water { draw_water(pen, center_of(cell), edit rng) }
  for cell in coral {
    draw_boulders(pen, center_of(cell), 26.0, "#48385f", edit rng)
  }

  for cell in coral { draw_coral(pen, center_of(cell), edit rng) }
}

fn draw_boulders(pen: Pen, center: Point, spread: F64, color: Str, edit rng: Rng) {
  disc(pen, center, spread + 8.0, color)
  for boulder in 0..10 {
    angle = (F64(boulder) + rng.float() * 0.6) * tau / 10.0
    disc(pen, center + polar(angle, spread), 17.0 + 6.0 * rng.float(), color)
  }
}

fn draw_water(pen: Pen, center: Point, edit rng: Rng) {
  hexagon(pen, center, tile_size, "hsl({186 + rng.below(5)} 68% {30.0 + 2.5 * rng.float()}%)")
  for _ in 0..7 {
    grain = center + polar(rng.float() * tau, 36.0 * rng.float().sqrt())
    disc(pen, grain, 0.7 + rng.float(), "rgb(220 255 245 / 0.12)")
  }
}

// A large head of coral, with a few small ones around its foot.
fn draw_coral(pen: Pen, center: Point, edit rng: Rng) {
  turn = rng.float() * tau
  for sprout in 0..4 {
    draw_head(
      pen,
      center + polar(turn + F64(sprout) * 1.4, 31.0),
      9.0 + 5.0 * rng.float(),
      edit rng,
    )
  }

  draw_head(pen, center + polar(turn - 1.0, 4.0), 29.0 + 5.0 * rng.float(), edit rng)
}

fn draw_head(pen: Pen, center: Point, size: F64, edit rng: Rng) {
  hue = coral_hues[rng.below(coral_hues.size)]
  disc(pen, center + Point { y: size * 0.14 }, size, "rgb(20 12 40 / 0.3)")
  match rng.below(3) {
    0 => draw_plates(pen, center, size, hue, edit rng)
    1 => draw_tubes(pen, center, size, hue, edit rng)
    else => draw_branches(pen, center, size, hue, edit rng)
  }
}

// Coral is kept duller than the fish, so that it can't be taken for a clue.
fn shade(hue: Int, lightness: Int) -> Text { "hsl({hue} 36% {lightness}%)" }

fn draw_plates(pen: Pen, center: Point, size: F64, hue: Int, edit rng: Rng) {
  for layer in 0..4 {
    turn = rng.float() * tau
    pen.begin_path()
    for step in 0..=60 {
      angle = F64(step) * tau / 60.0
      frill = 0.06 * (angle * F64(9 - layer) + turn).sin()
      point = center + polar(angle, size * (0.95 - 0.23 * F64(layer) + frill))
      pen.line_to(point.x, point.y - F64(layer))
    }

    pen.fill_style = shade(hue, 38 + 5 * layer)
    pen.fill()
    outline(pen, size * 0.06, shade(hue, 54 + 5 * layer))
  }
}

fn draw_tubes(pen: Pen, center: Point, size: F64, hue: Int, edit rng: Rng) {
  turn = rng.float() * tau
  for tube in reverse 0..12 {
    // Turning by the golden angle packs the tubes like the seeds of a sunflower.
    mouth = center + polar(turn + F64(tube) * 2.4, size * 0.23 * F64(tube).sqrt())
    width = size * (0.2 + 0.07 * rng.float())
    disc(pen, mouth + Point { y: width * 0.3 }, width, shade(hue, 34))
    disc(pen, mouth, width, shade(hue, 62 - tube))
    disc(pen, mouth, width * 0.5, shade(hue, 29))
  }
}

fn draw_branches(pen: Pen, center: Point, size: F64, hue: Int, edit rng: Rng) {
  for branch in 0..7 {
    angle = (F64(branch) + 0.5 * rng.float()) * tau / 7.0
    fork = center + polar(angle, size * 0.52)
    line(pen, [center, fork], size * 0.2, shade(hue, 47))
    for lean in [-0.55, 0.45] {
      tip = fork + polar(angle + lean, size * (0.3 + 0.2 * rng.float()))
      line(pen, [fork, tip], size * 0.16, shade(hue, 54))
      disc(pen, tip, size * 0.085, shade(hue, 70))
    }
  }
}
