import test_tabs { BrowserTab, TestColor, css, open_tab, wait }
import ./diver {
  color, cross_out, is_grazer, lemon, measure, next_frame, pick, sapphire, solve, sweep,
}
import ./rules/grid

with test_tabs

fn coral_on(tab: BrowserTab) -> Text {
  next_frame()
  names = grid.cells(7, 6).map(cell => grid.name_of(cell))
  coral = names.filter(name => {
    paint = color(tab, name, 0.0, 0.0, canvas: "#scenery")
    paint.r > paint.g
  })

  coral.join(" ")
}

test "coral is drawn where it is, and again for another reef or another size" {
  tab = open_tab("/")
  expect coral_on(tab) == "A5 B3 B5 B6 C4 D1 D3 E1 F1 F2 F3"
  tab.click("Tide pool 1")
  tab.click("Tide pool 2, not started")
  expect coral_on(tab) == "A1 A2 A3 B4 B6 C1 C2 D4 D6 F1 F4 F5 F6"
  tab.resize(1400, 500)
  expect coral_on(tab) == "A1 A2 A3 B4 B6 C1 C2 D4 D6 F1 F4 F5 F6"
}

// Of all the digits, only 0 has strokes on both sides and nothing down its middle.
fn shows_zero(tab: BrowserTab, name: Str, x: F64, y: F64, paper: TestColor) -> Bool {
  offsets = [2.0, 3.0, 4.0, 5.0]
  [-3.0, -1.5, 0.0, 1.5, 3.0].all(down => not is_inked(color(tab, name, x, y + down), paper))
    and offsets.any(across => is_inked(color(tab, name, x - across, y), paper))
    and offsets.any(across => is_inked(color(tab, name, x + across, y), paper))
}

fn is_inked(paint: TestColor, paper: TestColor) -> Bool { (paint.g - paper.g).abs() > 70 }

test "rings are numbered from 0, and spread outward each time that they're asked for" {
  tab = open_tab("/")
  tab.set_frame_rate(10)
  tab.click("Measure")
  wait(3s)
  sweep(tab, "C2")
  wait(400ms)
  dark = TestColor { r: 8, g: 34, b: 47, a: 255 }
  expect shows_zero(tab, "C2", 0.0, 0.0, dark) and not shows_zero(tab, "C3", 0.0, 0.0, dark)
  expect color(tab, "C3", 0.0, 0.0).a == 255 and color(tab, "F7", 0.0, 0.0).a == 0
  wait(1s)
  expect color(tab, "F7", 0.0, 0.0).a == 255
}

test "picking a group and crossing it out don't spread the rings again" {
  set_time_limit(120s)
  tab = open_tab("/")
  tab.set_frame_rate(2)
  measure(tab, "C2")
  wait(2s)
  pick(tab, "Exactly", 1)
  cross_out(tab)
  wait(500ms)
  expect color(tab, "F7", 0.0, 0.0).a == 255
}

test "the clue for a garden of 10 ends in a 0" {
  tab = open_tab("/?reef=pool-5")
  next_frame()
  expect tab.has_text(css("[aria-label=Clues]"), "E6: Sapphire’s garden of 10")
  expect shows_zero(tab, "E6", 6.5, 6.0, sapphire)
}

test "each clue is drawn in the colors of its fish, on the right sides" {
  tab = open_tab("/")
  next_frame()
  expect color(tab, "D4", 39.0, 14.0) == lemon and color(tab, "D5", -39.0, 14.0) == sapphire
  expect color(tab, "E5", 39.0, 14.0) == lemon and color(tab, "E6", -39.0, 14.0) == sapphire
  expect color(tab, "A3", -7.0, 14.0) == lemon and color(tab, "A3", 7.0, 14.0) == sapphire
  expect color(tab, "A7", -12.0, -12.0) == sapphire
}

test "on the finished reef, an owner darts out at a grazer and comes back" {
  tab = open_tab("/")
  tab.set_frame_rate(5)
  solve(tab)
  wait(1s)
  expect color(tab, "E4", 0.0, -4.0) == lemon
  expect color(tab, "D4", 0.0, 0.0).a < 255
  wait(3s)

  // A grazer is feeding in D4, and hides the garden's see-through tint.
  expect color(tab, "D4", 0.0, 0.0).a == 255 and color(tab, "E4", 0.0, -4.0) == lemon
  wait(2s)
  expect color(tab, "E4", 0.0, -4.0) != lemon
  wait(3s)
  expect color(tab, "E4", 0.0, -4.0) == lemon
}

test "in a minute on the finished reef, no grazer is seen in Lemon's home" {
  set_time_limit(120s)
  tab = open_tab("/")
  tab.set_frame_rate(2)
  solve(tab)
  var sightings_next_door = 0
  for _ in 0..120 {
    wait(500ms)
    expect not is_grazer(color(tab, "E4", 12.0, -21.0))
    if is_grazer(color(tab, "D4", 0.0, 0.0)) { sightings_next_door += 1 }
  }

  expect sightings_next_door > 0
}

test "with reduced motion, the finished reef is a still picture" {
  tab = open_tab("/")
  tab.set_reduced_motion(true)
  tab.set_frame_rate(5)
  solve(tab)
  wait(400ms)
  sampled = ["A1", "D4", "D6", "E3", "E4"]
  first = sampled.map(name => color(tab, name, 0.0, -4.0))
  expect first.all(paint => paint.a > 0)
  wait(5s)
  expect sampled.map(name => color(tab, name, 0.0, -4.0)) == first
}
