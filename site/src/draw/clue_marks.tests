// How the clues are painted, and that they can be made out in a crowded cell.
import test_tabs { open_tab, wait }
import ../rules/clues { Patch }
import ../rules/grid { Cell }
import ../rules/sketches { at, cells, names }
import ../support/canvas { Canvas, canvas_of, lemon, next_frame, paints, sapphire }
import ../support/diver { measure, open_reef, place_all }
import ../support/writing { UnpaintedLettering, expect_clues, expect_no_label_hidden, next_writing }
import ./arrangement { arrange }
import ./layout { cell_under, center_of }

with test_tabs, Lettering = UnpaintedLettering {}

test "each clue is drawn in the colors of its fish, on the right sides" {
  tab = open_tab("/")
  canvas = canvas_of(tab)
  next_frame()
  expect canvas.color("D4", 39.0, 14.0) == lemon and canvas.color("D5", -39.0, 14.0) == sapphire
  expect canvas.color("E5", 39.0, 14.0) == lemon and canvas.color("E6", -39.0, 14.0) == sapphire
  expect canvas.color("A3", -7.0, 14.0) == lemon and canvas.color("A3", 7.0, 14.0) == sapphire
  expect canvas.color("A7", -12.0, -12.0) == sapphire
}

test "every clue is drawn in its place, with its fish's letters and colors, and its size" {
  set_time_limit(120s)
  tab = open_reef(each("pool-1", "lagoon-9999", "channels-9999", "maze-4", "maze-9999"))
  canvas = canvas_of(tab)
  expect_clues(canvas, next_writing())
}

// In this reef, a garden's size and a border share C2.
test "a ring's number doesn't hide a clue" {
  set_time_limit(120s)
  tab = open_reef("pool-36")
  canvas = canvas_of(tab)
  measure(tab, "C4")
  expect_no_label_hidden(canvas)
  tab.click("Hint")
  expect_no_label_hidden(canvas)
}

// About how much of a cell is under solid paint. A whole fish covers some 2,200 square units.
fn covered_area(canvas: Canvas, cell: Cell) -> Int {
  wait(250ms)
  var area = 0
  for x in -42..=42 by 7 {
    for y in -49..=49 by 7 {
      point = center_of(cell) + Point { x: F64(x), y: F64(y) }
      if cell_under(canvas.depth, point) == cell and canvas.paint_at(point).a == 255 { area += 49 }
    }
  }

  area
}

test "a fish that's placed on a size or a dispute isn't lost under it" {
  set_time_limit(120s)
  (tab, cell) = (open_reef("pool-17"), at(each("E5", "F3")))
  canvas = canvas_of(tab)
  clue_area = covered_area(canvas, cell)
  place_all(tab, names([cell]))

  // This puts away the garden's fence and the cursor, which are solid too.
  tab.click("Pencil")
  expect covered_area(canvas, cell) - clue_area > 900
}

test "fish and the clues in their cells are all painted clear of each other" {
  set_time_limit(120s)
  (tab, homes) = (open_reef("pool-17"), cells(each("E5 F3", "B6 B5")))
  canvas = canvas_of(tab)
  place_all(tab, names(homes))
  inked = next_writing().map(it => it.label)
  expect inked.map(it => "{it.text} {names([cell_under(:pool, it.center) else 0])}").join(", ")
    == "L B6, S A6, L B6, S B5, L E5, 11 E5, L F3, S F3"
  for label in inked {
    expect canvas.paint_at(label.center) == if label.text == "S" { sapphire } else { lemon }
  }

  located = List.filled_by(2, fish => Patch { fish, cell: homes[fish] })
  for it in arrange(canvas.board.clues, located, [], [], :fine).swimmers {
    expect cell_under(:pool, it.center) == homes[it.fish]
    for x in [-9.0, 0.0, 9.0] {
      expect canvas.paint_at(it.center + Point { x, y: -3.0 } * it.size) == paints[it.fish]
    }
  }
}
