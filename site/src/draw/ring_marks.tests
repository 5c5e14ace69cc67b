// The ripples and the numbers that a measurement or a hint paints.
import test_tabs { BrowserTab, TestColor, open_tab, wait }
import ../rings { illustrating }
import ../rules/hints { give_hint }
import ../rules/notes { Notes }
import ../rules/sketches { at, cells }
import ../species { color_of, name_of }
import ../support/canvas { Canvas, canvas_of }
import ../support/diver {
  cross_out, dive_of, headline, measure, open_reef, pick, point, saved_by, sweep,
}
import ../support/writing { UnpaintedLettering, Written, expect_clues, next_writing }
import ./layout { cell_under }

with test_tabs, Lettering = UnpaintedLettering {}

fn numbered(cell: Cell, text: Str, color: Str) -> Text { "{grid.name_of(cell)}={text} {color}" }

// The rings' numbers, by the cells that they're drawn in.
fn numbers(canvas: Canvas, writing: [Written]) -> List<Text> {
  found = writing.filter(it => it.color != ink and it.label.size >= 12.0).map(it => {
    cell = cell_under(canvas.depth, it.label.center) else panic("a number is off the reef")
    numbered(cell, it.label.text, it.color)
  })

  found.sorted()
}

fn steps_to(canvas: Canvas, name: Str, color: Str) -> List<Text> {
  reef = canvas.board.reef
  reef.water.map(cell => numbered(cell, "{reef.steps(cell, at(name))}", color)).sorted()
}

test "measuring writes its steps on every cell of water" {
  set_time_limit(120s)
  tab = open_reef("maze-9999")
  canvas = canvas_of(tab)
  reef = canvas.board.reef
  measure(tab, "A1")
  expect reef.steps(at("I10"), at("A1")) > 10
  expect numbers(canvas, next_writing())
    == reef.water.map(cell => numbered(cell, "{reef.steps(cell, at("A1"))}", "#c9fbf1")).sorted()
}

// A pale, see-through aqua, which is no fish's color.
fn is_ripple(paint: TestColor) -> Bool {
  paint.b >= paint.g > max(140, paint.r + 30) and 100 < paint.a < 255
}

// Looks along the way in from `inner`, but a little to one side of the cell's number.
fn has_ripple(canvas: Canvas, inner: Cell, cell: Cell) -> Bool {
  way = (center_of(cell) - center_of(inner)).angle() + 0.11
  [70.0, 71.0, 72.0].any(
    length => is_ripple(canvas.paint_at(center_of(inner) + polar(way, length)))
  )
}

fn is_bare_between(canvas: Canvas, first: Cell, second: Cell) -> Bool {
  canvas.paint_at(center_of(first).toward(center_of(second), 0.5)).a == 0
}

test "a hint's rings show in every cell, and don't join the crosses" {
  set_time_limit(120s)
  tab = open_reef("maze-77")
  canvas = canvas_of(tab)
  for _ in 0..14 { tab.click("Hint") }
  wait(250ms)
  expect headline(tab) == "4 homes ruled out for Lemon"
  expect is_bare_between(canvas, at("A1"), at("B1")) and is_bare_between(canvas, at("B1"), at("C1"))
  for (inner, ring) in [("C7", "B7 C6 D7"), ("B7 C6 D7", "A7 B5 B8 C5 D5 E7 E8")] {
    for cell in cells(ring) {
      expect cells(inner).any(it => grid.touches(it, cell) and has_ripple(canvas, it, cell))
    }
  }
}

test "a ripple crosses each step away from the center, and no step back" {
  set_time_limit(120s)
  tab = open_reef("maze-9999")
  canvas = canvas_of(tab)
  (reef, center) = (canvas.board.reef, at("F6"))
  measure(tab, "F6")
  wait(250ms)
  for inner in reef.water {
    for cell in reef.ring(center, reef.steps(inner, center) + 1) {
      if not grid.touches(inner, cell) { continue }
      has_token = canvas.board.clues.any(clue => clue.cells() == [cell])
      expect has_token or has_ripple(canvas, inner, cell)
      expect inner == center or not has_ripple(canvas, cell, inner)
    }
  }
}

test "each hint in a maze lights its clue, numbers its homes, and saves just its own crosses" {
  set_time_limit(5m)
  tab = open_reef("maze-9999")
  canvas = canvas_of(tab)
  var marks = Notes {}
  while give_hint(canvas.board, edit marks) is some(hint) {
    :ruled_out(step, _) = hint else panic("there's no wrong mark to mend")
    shown = illustrating(canvas.board.reef, hint) else panic("it has rings")
    tab.click("Hint")
    writing = next_writing()
    expect_clues(canvas, writing)
    expect numbers(canvas, writing)
      == shown.counts.map(it => numbered(it.cell, "{it.steps}", it.color)).sorted()
    expect canvas.lit_clues() == [step.clue]
    expect headline(tab).starts_with("{step.ruled_out.size} home")
    expect headline(tab).ends_with("for {name_of(step.demand.fish)}")
    expect marks.solves(canvas.board) or saved_by(tab).entry(dive_of(tab)).notes == marks
  }

  expect tab.is_visible("Finish")
}

// Lemon's side is the first, and Sapphire's the second.
fn expect_both_sides(canvas: Canvas, first: Str, second: Str) {
  expect numbers(canvas, next_writing())
    == (steps_to(canvas, first, color_of(0)) + steps_to(canvas, second, color_of(1))).sorted()
  expect canvas.lit_clues().map(clue => clue.cells()) == [[at(first), at(second)]]
}

fn expect_plain_measurement(canvas: Canvas, center: Str) {
  expect numbers(canvas, next_writing()) == steps_to(canvas, center, "#c9fbf1")
    and canvas.lit_clues().is_empty()
}

test "both sides of a border are numbered in their fish's colors, and ripple from the center" {
  set_time_limit(120s)
  tab = open_reef("pool-1")
  canvas = canvas_of(tab)
  (center, across) = each(("E5", "E6"), ("E6", "E5"))
  measure(tab, center)
  tab.click("Both sides")
  expect_both_sides(canvas, "E5", "E6")
  shown = numbers(canvas, next_writing())
  expect ["A1=6 #ffe14d", "A1=7 #7aa7ff", "C5=2 #ffe14d", "C5=2 #7aa7ff"].all(it => shown.has(it))

  // The cell that's measured from is outlined.
  rims = [center, across].map(name => canvas.paint_at(center_of(at(name)) + polar(1.05, 37.5)))
  expect rims.map(it => it == TestColor { r: 201, g: 251, b: 241, a: 255 }) == [true, false]
}

test "Both sides goes through a cell's borders in order, until the center moves" {
  set_time_limit(5m)
  tab = open_reef("pool-17")
  canvas = canvas_of(tab)
  measure(tab, "B6")
  for across in ["A6", "B5"] {
    tab.click("Both sides")
    expect_both_sides(canvas, "B6", across)
  }

  tab.click("Both sides")
  expect_plain_measurement(canvas, "B6")
  tab.press("b")
  sweep(tab, "B6")
  expect_both_sides(canvas, "B6", "A6")
  sweep(tab, "E5")
  expect_plain_measurement(canvas, "E5")
}

// Whether the next frame has yet to reach A7. Then this waits for the rings to spread.
fn is_spreading(canvas: Canvas) -> Bool {
  has_arrived = numbers(canvas, next_writing()).any(number => number.starts_with("A7="))
  wait(1500ms)
  not has_arrived
}

fn drag_away_and_back(tab: BrowserTab, name: Str) {
  point(tab, name)
  tab.pointer_down()
  point(tab, "C1")
  wait(500ms)
  point(tab, name)
  tab.pointer_up()
}

test "rings spread again just when they differ from those that were showing" {
  set_time_limit(5m)
  tab = open_reef("pool-1")
  canvas = canvas_of(tab)
  tab.set_reduced_motion(false)
  measure(tab, "A3")
  expect is_spreading(canvas)
  tab.press("b")
  expect not is_spreading(canvas)
  sweep(tab, "E5")
  expect is_spreading(canvas)
  sweep(tab, "E5")
  expect not is_spreading(canvas)
  drag_away_and_back(tab, "E5")
  expect not is_spreading(canvas)
  for _ in 0..3 {
    tab.press("b")
    expect is_spreading(canvas)
  }

  // This leaves the plain measurement in place of both sides.
  drag_away_and_back(tab, "E5")
  expect is_spreading(canvas)
  tab.press("escape")
  wait(250ms)
  sweep(tab, "E5")
  expect is_spreading(canvas)
  for _ in 0..2 {
    tab.press("h")
    expect is_spreading(canvas)
    tab.press("ctrl+z")
    wait(250ms)
  }
}

test "picking a group and crossing it out don't spread the rings again" {
  set_time_limit(120s)
  tab = open_tab("/")
  canvas = canvas_of(tab)
  tab.set_frame_rate(2)
  measure(tab, "C2")
  wait(2s)
  pick(tab, "Exactly", 1)
  cross_out(tab)
  wait(500ms)
  expect canvas.color("F7", 0.0, 0.0).a == 255
}
