// The two fish in a raid. Throughout, `seconds` is the time since that raid began.
import browser
import math { pi, tau }
import ../raids { Raid, charge_at, grazing_at, home_at, progress, return_at, standoff_at }
import ../rules/gardens { Fish }
import ../rules/grid { Cell }
import ../species { color_of }
import ./fish { Pose, draw_damselfish, draw_grazer, hovering, resting_heading }
import ./layout { Point, center_of, polar }
import ./shapes { Pen, disc, faded, outline }

pub fn draw_intruder(pen: Pen, raid: Raid, seconds: F64) {
  steps = raid.grazer_at(seconds)
  fright = progress(seconds, charge_at + 0.1, charge_at + 0.4)
  heading = outward(raid.route, steps) + pi * (1.0 - fright)
  is_grazing = grazing_at < seconds < charge_at
  bite = if is_grazing { ((seconds - grazing_at) * 13.0).sin().abs() } else { 0.0 }
  at = along(raid.route, steps) + polar(heading, 5.0 * bite)
  beat = seconds * (if seconds < charge_at { 8.0 } else { 30.0 })
  opacity = progress(seconds, 0.0, 0.6) - progress(seconds, return_at - 0.5, return_at)
  faded(pen, opacity, () => draw_grazer(pen, Pose { at, heading, beat }))
  if is_grazing {
    for spray in [-0.4, 0.1, 0.45] {
      disc(pen, at + polar(heading + spray, 40.0 - 5.0 * bite), 2.0, "#b9f27c")
    }
  }
}

// `age` keeps the fish's own time, which runs on from one raid to the next.
pub fn draw_owner(pen: Pen, fish: Fish, raid: Raid, seconds: F64, age: F64) {
  steps = raid.owner_at(seconds)
  alertness =
    progress(seconds, charge_at - 0.5, charge_at) - progress(seconds, home_at - 0.3, home_at + 0.3)
  course = outward(raid.route, steps) + pi * progress(seconds, return_at - 0.2, return_at + 0.2)
  display = progress(seconds, standoff_at - 0.2, return_at)
  var pose = hovering(fish, along(raid.route, steps), age)
  pose.heading = turned(resting_heading(fish), course, alertness)
  pose.size = 1.0 + 0.22 * (display * pi).sin()
  if charge_at < seconds < return_at { pose.beat = age * 32.0 }
  draw_warning(pen, pose, display, color_of(fish))
  draw_damselfish(pen, fish, pose)
}

// Damselfish really do chirp at intruders. `share` is how far the sound has spread.
fn draw_warning(pen: Pen, pose: Pose, share: F64, color: Str) {
  faded(pen, (share * pi).sin(), () => {
    for start in [32.0, 41.0, 50.0] {
      pen.begin_path()
      pen.arc(pose.at.x, pose.at.y, start + 24.0 * share, pose.heading - 0.5, pose.heading + 0.5)
      outline(pen, 3.0, color)
    }
  })
}

// A point that's some steps along a route. Averaging two nearby points rounds off the bends.
fn along(route: [Cell], steps: F64) -> Point {
  on_line(route, steps - 0.3).toward(on_line(route, steps + 0.3), 0.5)
}

fn on_line(route: [Cell], steps: F64) -> Point {
  leg = steps.floor().to_int_clamped(0, route.size - 2)
  center_of(route[leg]).toward(center_of(route[leg + 1]), steps - F64(leg))
}

fn outward(route: [Cell], steps: F64) -> F64 {
  (on_line(route, steps + 0.4) - on_line(route, steps - 0.4)).angle()
}

// Turns part of the way from one heading to another, by the shorter way around.
fn turned(from: F64, to: F64, share: F64) -> F64 {
  from + ((to - from + pi).floor_mod(tau) - pi) * share
}
