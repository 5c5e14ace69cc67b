import test_tabs { open_tab, wait }
import ./diver { color, lemon, next_frame, sapphire, solve }
import ./rules/grid

with test_tabs

test "coral and water are drawn where they are" {
  tab = open_tab("/")
  next_frame()
  names = grid.cells(7, 6).map(cell => grid.name_of(cell))
  coral = names.filter(name => {
    paint = color(tab, name, 0.0, 0.0, canvas: "#scenery")
    paint.r > paint.g
  })

  expect coral.join(" ") == "A5 B3 B5 B6 C4 D1 D3 E1 F1 F2 F3"
}

test "each clue is drawn in the colors of its fish, on the right sides" {
  tab = open_tab("/")
  next_frame()
  expect color(tab, "D4", 39.0, 14.0) == lemon and color(tab, "D5", -39.0, 14.0) == sapphire
  expect color(tab, "E5", 39.0, 14.0) == lemon and color(tab, "E6", -39.0, 14.0) == sapphire
  expect color(tab, "A3", -7.0, 14.0) == lemon and color(tab, "A3", 7.0, 14.0) == sapphire
  expect color(tab, "A7", -12.0, -12.0) == sapphire
}

test "on the finished reef, an owner darts from its home and comes back" {
  tab = open_tab("/")
  tab.set_frame_rate(5)
  solve(tab)
  wait(1s)
  expect color(tab, "E4", 0.0, -4.0) == lemon
  wait(5s)
  expect color(tab, "E4", 0.0, -4.0) != lemon
  wait(3s)
  expect color(tab, "E4", 0.0, -4.0) == lemon
}

test "with reduced motion, the finished reef is a still picture" {
  tab = open_tab("/")
  tab.set_reduced_motion(true)
  tab.set_frame_rate(5)
  solve(tab)
  wait(400ms)
  sampled = ["A1", "D4", "D6", "E3", "E4"]
  first = sampled.map(name => color(tab, name, 0.0, -4.0))
  expect first.all(paint => paint.a > 0)
  wait(5s)
  expect sampled.map(name => color(tab, name, 0.0, -4.0)) == first
}
