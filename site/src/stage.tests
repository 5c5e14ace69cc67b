import test_tabs { BrowserTab, TestColor, css, open_tab, wait }
import ./support/canvas { canvas_of, is_grazer, lemon }
import ./support/diver { solve }

with test_tabs

test "on the finished reef, an owner darts out at a grazer and comes back" {
  tab = open_tab("/")
  canvas = canvas_of(tab)
  tab.set_frame_rate(5)
  solve(tab)
  wait(1s)
  expect canvas.color("E4", 0.0, -4.0) == lemon
  expect canvas.color("D4", 0.0, 0.0).a < 255
  wait(3s)

  // A grazer is feeding in D4, and hides the garden's see-through tint.
  expect canvas.color("D4", 0.0, 0.0).a == 255 and canvas.color("E4", 0.0, -4.0) == lemon
  wait(2s)
  expect canvas.color("E4", 0.0, -4.0) != lemon
  wait(3s)
  expect canvas.color("E4", 0.0, -4.0) == lemon
}

test "in a minute on the finished reef, no grazer is seen in Lemon's home" {
  set_time_limit(120s)
  tab = open_tab("/")
  canvas = canvas_of(tab)
  tab.set_frame_rate(2)
  solve(tab)
  var sightings_next_door = 0
  for _ in 0..120 {
    wait(500ms)
    expect not is_grazer(canvas.color("E4", 12.0, -21.0))
    if is_grazer(canvas.color("D4", 0.0, 0.0)) { sightings_next_door += 1 }
  }

  expect sightings_next_door > 0
}

test "with reduced motion, the finished reef is a still picture" {
  tab = open_tab("/")
  canvas = canvas_of(tab)
  tab.set_reduced_motion(true)
  tab.set_frame_rate(5)
  solve(tab)
  wait(400ms)
  sampled = ["A1", "D4", "D6", "E3", "E4"]
  first = sampled.map(name => canvas.color(name, 0.0, -4.0))
  expect first.all(paint => paint.a > 0)
  wait(5s)
  expect sampled.map(name => canvas.color(name, 0.0, -4.0)) == first
}
