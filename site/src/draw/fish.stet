import browser
import math { pi }
import ../rules/gardens { Fish }
import ../species { Species, species_of }
import ./layout { Point }
import ./shapes { Pen, disc, ink, line, placed }

// `beat` is how far through its stroke the tail is, in radians.
pub data Pose { at: Point, heading: F64 = 0.0, beat: F64 = 0.0, size: F64 = 1.0 }

// The parts of a fish that faces right, as SVG paths. The tail's origin is its hinge.
data Build { body: Str, fins: Str, tail: Str, hinge: F64, eye: Point }

const damselfish = Build {
  body: "M29 1C25-12 12-18 1-17C-9-16-15-9-20-4L-20 4C-14 10-8 17 3 17C14 17 25 11 29 1Z",
  fins: "M14-13C6-26-10-26-22-19C-20-13-18-9-14-5ZM-2 14C-8 23-16 22-21 18L-14 5ZM11 14L3 25L1 14Z",
  tail: "M2-4C-4-8-9-15-18-15C-17-8-14-3-11 0C-14 3-17 8-18 15C-9 15-4 8 2 4Z",
  hinge: -18.0,
  eye: Point { x: 18.0, y: -4.0 },
}

const surgeonfish = Build {
  body: "M35 4C30 0 26-14 6-15C-8-15-18-8-25-3L-25 3C-17 9-8 15 6 15C20 15 27 9 35 7Z",
  fins: "M18-12C6-22-14-20-22-10L-20-4ZM10 13C0 21-15 19-22 10L-20 4Z",
  tail: "M2-3C-4-6-9-12-19-15C-12-6-12 6-19 15C-9 12-4 6 2 3Z",
  hinge: -24.0,
  eye: Point { x: 20.0, y: -4.0 },
}

// Every other fish faces left.
pub fn resting_heading(fish: Fish) -> F64 { F64(fish % 2) * pi }

// A fish that's treading water. Each keeps its own time.
pub fn hovering(fish: Fish, at: Point, seconds: F64) -> Pose {
  phase = seconds + F64(fish) * 1.7
  Pose {
    at: at + Point { x: 1.5 * (phase * 0.9).sin(), y: 2.0 * (phase * 1.6).sin() },
    heading: resting_heading(fish) + 0.06 * (phase * 1.6).cos(),
    beat: phase * 6.0,
  }
}

pub fn draw_damselfish(pen: Pen, fish: Fish, pose: Pose) {
  kind = species_of(fish)
  draw_swimmer(pen, damselfish, pose, kind.color, kind.fin_color, () => draw_markings(pen, kind))
}

pub fn draw_grazer(pen: Pen, pose: Pose) {
  draw_swimmer(pen, surgeonfish, pose, "#8d7f72", "#5b5160", () => {
    for y in [-9.0, -3.0, 3.0, 9.0] {
      line(pen, [Point { x: -26.0, y: y * 0.5 }, Point { x: 12.0, y }], 1.4, "#c4b8a4")
    }
  })
}

fn draw_markings(pen: Pen, kind: Species) {
  match kind {
    :lemon => disc(pen, Point { x: 2.0, y: 36.0 }, 28.0, "#fff3ad")
    :sapphire => disc(pen, Point { x: -2.0, y: -38.0 }, 30.0, kind.fin_color)
    :garibaldi => for (x, y) in [(-9.0, -5.0), (-2.0, -10.0), (6.0, -9.0), (-1.0, -3.0)] {
      disc(pen, Point { x, y }, 1.7, "#8ff0ff")
    }
    :humbug => for x in [-12.0, 2.0, 18.0] {
      line(pen, [Point { x: x + 2.0, y: -20.0 }, Point { x: x - 2.0, y: 20.0 }], 6.0, "#1b2733")
    }
    :talbot => {
      disc(pen, Point { x: 32.0, y: -6.0 }, 20.0, "#ffe08a")
      disc(pen, Point { x: -6.0, y: -11.0 }, 4.5, ink)
    }
  }
}

fn draw_swimmer(pen: Pen, build: Build, pose: Pose, color: Str, fin_color: Str, markings: fn()) {
  placed(pen, pose.at, pose.heading, () => {
    // A fish that's heading left is mirrored, so that it stays the right way up.
    pen.scale(pose.size, pose.size.copysign(pose.heading.cos()))
    placed(
      pen,
      Point { x: build.hinge },
      0.22 * pose.beat.sin(),
      () => draw_part(pen, build.tail, fin_color),
    )
    draw_part(pen, build.fins, fin_color)
    draw_part(pen, build.body, color)
    pen.clip(Path2D(build.body), :nonzero)
    markings()
    placed(pen, Point { x: 8.0, y: 4.0 }, 0.3 * pose.beat.cos(), () => {
      pen.fill_style = fin_color
      pen.fill(Path2D("M0 0L-12-2Q-14 4-9 8Z"), :nonzero)
    })

    disc(pen, build.eye, 4.4, "white")
    disc(pen, build.eye + Point { x: 0.9 }, 2.8, ink)
  })
}

fn draw_part(pen: Pen, shape: Str, color: Str) {
  path = Path2D(shape)
  pen.line_width = 3.5
  pen.line_join = :round
  pen.stroke_style = ink
  pen.stroke(path)
  pen.fill_style = color
  pen.fill(path, :nonzero)
}
