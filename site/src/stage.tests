import test_tabs { BrowserTab, TestColor, css, open_tab, wait }
import ./support/canvas { Canvas, canvas_of, is_grazer, lemon, next_frame, sapphire }
import ./support/diver { cross_out, measure, pick, solve, sweep }

with test_tabs

// Of all the digits, only 0 has strokes on both sides and nothing down its middle.
fn shows_zero(canvas: Canvas, name: Str, x: F64, y: F64, paper: TestColor) -> Bool {
  offsets = [2.0, 3.0, 4.0, 5.0]
  [-3.0, -1.5, 0.0, 1.5, 3.0].all(down => not is_inked(canvas.color(name, x, y + down), paper))
    and offsets.any(across => is_inked(canvas.color(name, x - across, y), paper))
    and offsets.any(across => is_inked(canvas.color(name, x + across, y), paper))
}

fn is_inked(paint: TestColor, paper: TestColor) -> Bool { (paint.g - paper.g).abs() > 70 }

test "rings are numbered from 0, and spread outward each time that they're asked for" {
  tab = open_tab("/")
  canvas = canvas_of(tab)
  tab.set_frame_rate(10)
  tab.click("Measure")
  wait(3s)
  sweep(tab, "C2")
  wait(400ms)
  dark = TestColor { r: 8, g: 34, b: 47, a: 255 }
  expect shows_zero(canvas, "C2", 0.0, 0.0, dark) and not shows_zero(canvas, "C3", 0.0, 0.0, dark)
  expect canvas.color("C3", 0.0, 0.0).a == 255 and canvas.color("F7", 0.0, 0.0).a == 0
  wait(1s)
  expect canvas.color("F7", 0.0, 0.0).a == 255
}

test "picking a group and crossing it out don't spread the rings again" {
  set_time_limit(120s)
  tab = open_tab("/")
  canvas = canvas_of(tab)
  tab.set_frame_rate(2)
  measure(tab, "C2")
  wait(2s)
  pick(tab, "Exactly", 1)
  cross_out(tab)
  wait(500ms)
  expect canvas.color("F7", 0.0, 0.0).a == 255
}

test "the clue for a garden of 10 ends in a 0" {
  tab = open_tab("/?reef=pool-5")
  canvas = canvas_of(tab)
  next_frame()
  expect tab.has_text(css("[aria-label=Clues]"), "E6: Sapphire’s garden of 10")
  expect shows_zero(canvas, "E6", 6.5, 6.0, sapphire)
}

test "on the finished reef, an owner darts out at a grazer and comes back" {
  tab = open_tab("/")
  canvas = canvas_of(tab)
  tab.set_frame_rate(5)
  solve(tab)
  wait(1s)
  expect canvas.color("E4", 0.0, -4.0) == lemon
  expect canvas.color("D4", 0.0, 0.0).a < 255
  wait(3s)

  // A grazer is feeding in D4, and hides the garden's see-through tint.
  expect canvas.color("D4", 0.0, 0.0).a == 255 and canvas.color("E4", 0.0, -4.0) == lemon
  wait(2s)
  expect canvas.color("E4", 0.0, -4.0) != lemon
  wait(3s)
  expect canvas.color("E4", 0.0, -4.0) == lemon
}

test "in a minute on the finished reef, no grazer is seen in Lemon's home" {
  set_time_limit(120s)
  tab = open_tab("/")
  canvas = canvas_of(tab)
  tab.set_frame_rate(2)
  solve(tab)
  var sightings_next_door = 0
  for _ in 0..120 {
    wait(500ms)
    expect not is_grazer(canvas.color("E4", 12.0, -21.0))
    if is_grazer(canvas.color("D4", 0.0, 0.0)) { sightings_next_door += 1 }
  }

  expect sightings_next_door > 0
}

test "with reduced motion, the finished reef is a still picture" {
  tab = open_tab("/")
  canvas = canvas_of(tab)
  tab.set_reduced_motion(true)
  tab.set_frame_rate(5)
  solve(tab)
  wait(400ms)
  sampled = ["A1", "D4", "D6", "E3", "E4"]
  first = sampled.map(name => canvas.color(name, 0.0, -4.0))
  expect first.all(paint => paint.a > 0)
  wait(5s)
  expect sampled.map(name => canvas.color(name, 0.0, -4.0)) == first
}
