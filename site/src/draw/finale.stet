// The finished reef. Algae spreads out from each home, and then the grazers come.
import browser
import math { pi, tau }
import random
import ../raids { Raid, progress, raid_seconds }
import ../rules/grid { Cell }
import ../rules/survey { Plot }
import ./chase { draw_intruder, draw_owner }
import ./clue_marks { draw_clue }
import ./garden_marks { draw_plot }
import ./layout { Point, center_of, polar }
import ./shapes { Pen, faded, outline }
import ./timing { Timing }
import ./tokens { Token }

// `plans` has each fish's raids, which take turns.
pub fn draw_finale(pen: Pen, tokens: [Token], plots: [Plot], plans: [List<Raid>], timing: Timing) {
  age = timing.age()
  for plot in plots {
    faded(pen, growth(plot, age), () => draw_plot(pen, plot, plots))
  }

  for plot in plots {
    if plot.tenure is :owned(_) { draw_algae(pen, plot.cell, growth(plot, age - 0.3), age) }
  }

  for token in tokens {
    faded(pen, 1.0 - progress(age, 0.8, 2.0), () => draw_clue(pen, token))
  }

  for fish, planned in plans {
    seconds = timing.seconds_of_raids(fish)
    round = (seconds / raid_seconds).floor().to_int_clamped()
    raid = planned[round % planned.size]
    draw_intruder(pen, raid, seconds.floor_mod(raid_seconds))
    draw_owner(pen, fish, raid, seconds.floor_mod(raid_seconds), age)
  }
}

fn growth(plot: Plot, age: F64) -> F64 { progress(age - F64(plot.steps) * 0.16, 0.0, 0.5) }

fn draw_algae(pen: Pen, cell: Cell, height: F64, seconds: F64) {
  if height == 0.0 { return }
  var rng = random.new(cell)
  turn = rng.float() * tau
  bed = center_of(cell) + Point { y: 8.0 }
  for tuft, color in ["#1f6b3c", "#9be065", "#2f8a45", "#6cc653"] {
    root = bed + polar(turn + F64(tuft) * tau / 4.0, 16.0 + 9.0 * rng.float())
    sway = 0.3 * (seconds * 1.5 - root.x / 90.0).sin()
    pen.begin_path()
    for lean in [-0.7, -0.25, 0.2, 0.65] {
      length = (11.0 + 9.0 * rng.float()) * height
      tip = root + polar(lean + sway - pi / 2.0, length)
      pen.move_to(root.x + lean * 3.0, root.y)
      pen.quadratic_curve_to(root.x + lean * 4.0, root.y - length * 0.6, tip.x, tip.y)
    }

    outline(pen, 2.4, color)
  }
}
