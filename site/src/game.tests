import test_tabs { css, open_tab, wait }
import ./support/canvas { canvas_of, cells_where, gardener_of, sapphire }
import ./support/diver { advice, cards, headline, place, point, select, solve, sweep }

with test_tabs

test "placed fish divide the reef around the coral, and ties go to neither" {
  tab = open_tab("/")
  canvas = canvas_of(tab)
  place(tab, "Lemon", "C3")
  place(tab, "Sapphire", "C5")
  expect cells_where(tab, 0.0, 36.0, paint => gardener_of(paint) == 0)
    == "A1 A2 A3 B1 B2 C1 C2 C3 D2 E2 E3"
  expect cards(tab) == ["garden of 11", "garden of 20"]

  // With Sapphire in B4, they tie for A3 at two steps, E4 at three and F4 at four.
  sweep(tab, "C5 B4")
  expect cells_where(tab, 0.0, 36.0, paint => gardener_of(paint) == 1)
    == "A4 A6 A7 B4 B7 C5 C6 C7 D4 D5 D6 D7 E5 E6 E7 F5 F6 F7"
  expect cards(tab) == ["garden of 10", "garden of 18"]
  expect cells_where(tab, 0.0, 30.0, paint => 0 < paint.a < 130) == "A3 E4 F4"
  expect canvas.color("B4", 0.0, -2.0) == sapphire
}

test "placing every fish at home solves the reef, which then takes no more marks" {
  tab = open_tab("/")
  solve(tab)
  sweep(tab, "E4 E2")
  expect headline(tab) == "Every fish is home!"
  expect cards(tab) == ["garden of 14", "garden of 12"]
}

test "penciling alone solves the reef" {
  tab = open_tab("/")
  sweep(tab, "A1 A7 B7 B1 C1 C7 D7 D2 E2 E3 F3 F7 E7 E5")
  expect cards(tab) == ["1 home left", "31 homes left"]
  select(tab, "Sapphire")
  sweep(tab, "A1 A7 B7 B1 C1 C7 D7 E7 F7 F2 E2 E6 D5 D2")
  expect headline(tab) == "Every fish is home!"
}

test "a fish that was penciled into the wrong home can be dragged, as the advice says" {
  tab = open_tab("/")
  place(tab, "Sapphire", "D6")
  select(tab, "Lemon")
  tab.click("Pencil")
  sweep(tab, "A1 A7 B7 B1 C1 C7 D7 D1 E1 E7 F7 F5")
  expect advice(tab).contains("Drag a fish")
  sweep(tab, "F4 E4")
  expect headline(tab) == "Every fish is home!"
}

test "carrying a fish over its home doesn't solve the reef" {
  tab = open_tab("/")
  place(tab, "Lemon", "E4")
  place(tab, "Sapphire", "D4 D6 D7")
  expect headline(tab).starts_with("That fits")
}

test "a click takes a placed fish back" {
  tab = open_tab("/")
  place(tab, "Lemon", "C3")
  expect cards(tab)[0] == "garden of 31"
  sweep(tab, "C3")
  expect cards(tab)[0] == "31 homes left"
}

test "a fish that's placed on another's last home can be dragged off it, or taken back" {
  tab = open_tab("/")
  sweep(tab, "A1 A7 B7 B1 C1 C7 D7 D2 E2 E3 F3 F7 E7 E5")
  place(tab, "Sapphire", "E5 E4")
  (path, outcome) = each(("E4 D6", "garden of 12"), ("E4", "31 homes left"))
  sweep(tab, path)
  expect cards(tab)[1] == outcome
}

test "with the pencil, a right click places a fish, and a click marks the cell under it" {
  tab = open_tab("/")
  point(tab, "C3")
  tab.right_click(css("#reef"))
  select(tab, "Sapphire")
  sweep(tab, "C3")
  expect cards(tab) == ["placed", "30 homes left"]
}

test "crossing out every home is pointed out" {
  tab = open_tab("/")
  sweep(tab, "A1 A7 B7 B1 C1 C7 D7 D1 E1 E7 F7 F4")
  expect headline(tab) == "Lemon has nowhere left to live"
}
