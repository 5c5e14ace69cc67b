// Reads the reef's canvas back at every depth, and compares it with the proved rules.
import json
import math { tau }
import random
import test_tabs { BrowserTab, TestColor, css, open_blank_tab, wait }
import ./draw/arrangement { arrange }
import ./draw/layout { Camera, Label, Point, cell_under, center_of, polar }
import ./draw/lettering { Lettering }
import ./draw/shapes { Pen, ink }
import ./lesson { illustrating }
import ./logbook { Logbook }
import ./rules/clues { Clue, Patch }
import ./rules/depths { Depth, Dive, last_number }
import ./rules/gardens { Fish, claimants }
import ./rules/generator { generate }
import ./rules/grid { Cell }
import ./rules/hints { give_hint }
import ./rules/notes { Notes }
import ./rules/puzzle { Puzzle }
import ./rules/sketches { at, cells, names }
import ./species { color_of, name_of }
import ./support/canvas { is_grazer, lemon, middle, sapphire }
import ./support/diver { headline, select }

// It paints nothing, so a label's place shows what the label would be written on.
pub data UnpaintedLettering {}

pub UnpaintedLettering is Lettering {
  fn write(self, _pen: Pen, _label: Label, _color: Str) {}
}

with test_tabs, Lettering = UnpaintedLettering {}

const initials = ["L", "S", "G", "H", "T"]

const paints = [
  lemon,
  sapphire,
  TestColor { r: 255, g: 138, b: 61, a: 255 },
  TestColor { r: 244, g: 247, b: 245, a: 255 },
  TestColor { r: 255, g: 138, b: 216, a: 255 },
]

pub data Screen { tab: BrowserTab, dive: Dive, board: Puzzle, camera: Camera }

// With reduced motion, one frame shows the rings fully spread.
pub fn open_reef(code: Str, on_phone: Bool = false) -> Screen {
  dive = Dive.from_code(code) else panic("there's no such reef")
  tab = open_blank_tab()
  tab.set_reduced_motion(true)
  tab.set_frame_rate(4)
  if on_phone { tab.resize(375, 700, pixel_ratio: 3.0) }
  tab.visit("/?reef={code}")
  box = tab.bounding_box(css("#reef"))
  camera = Camera.fitting(dive.depth, Point { x: box.width, y: box.height })
  Screen { tab, dive, board: generate(dive), camera }
}

pub fn Screen.paint_at(self, point: Point) -> TestColor {
  pixel = @camera.to_pixels(point)
  @tab.color_at(css("#reef"), pixel.x, pixel.y)
}

pub fn Screen.click(self, cell: Cell) {
  pixel = @camera.to_pixels(center_of(cell))
  @tab.point_at(css("#reef"), pixel.x, pixel.y)
  @tab.pointer_down()
  @tab.pointer_up()
}

fn Screen.place_all(self, homes: [Cell]) {
  @tab.click("Place")
  for fish, home in homes {
    select(@tab, name_of(fish))
    @click(home)
  }
}

pub data Written { label: Label, color: Text }

// What the next frame writes. A wait can draw several that are alike, so repeats are left out.
pub fn next_writing() -> List<Written> {
  earlier = Lettering.write.calls.size
  wait(250ms)
  var found = List<Written>()
  for call in Lettering.write.calls[earlier..] {
    written = Written { label: call.args.label, color: call.args.color }
    if not found.has(written) { found.push(written) }
  }

  found
}

// Something that a clue has to say, on its fish's color and close to this point.
data Sign { text: Text, fish: Fish, near: Point }

fn signs_of(clue: Clue) -> List<Sign> {
  match clue {
    :border(near, far) => [beside_border(near, far), beside_border(far, near)]
    :dispute(cell, first, second) => [
      initial(first, center_of(cell) + Point { x: -13.0 }),
      initial(second, center_of(cell) + Point { x: 13.0 }),
    ]
    :garden(patch, size) => [
      initial(patch.fish, center_of(patch.cell) + Point { y: -11.0 }),
      Sign { text: "{size}", fish: patch.fish, near: center_of(patch.cell) + Point { y: 6.0 } },
    ]
  }
}

fn initial(fish: Fish, near: Point) -> Sign { Sign { text: initials[fish], fish, near } }

fn beside_border(own: Patch, across: Patch) -> Sign {
  initial(own.fish, center_of(own.cell).toward(center_of(across.cell), 0.37))
}

fn Screen.expect_clues(self, writing: [Written]) {
  signs = @board.clues.flat_map(signs_of)
  inked = writing.filter(it => it.color == ink).map(it => it.label)
  expect inked.size == signs.size
  for sign in signs {
    there = inked.filter(label => (label.center - sign.near).length() < 2.0 and label.size >= 12.0)
    expect there.map(label => label.text) == [sign.text]
    expect @paint_at(sign.near) == paints[sign.fish]
  }
}

fn numbered(cell: Cell, text: Str, color: Str) -> Text { "{grid.name_of(cell)}={text} {color}" }

// The rings' numbers, by the cells that they're drawn in.
fn Screen.numbers(self, writing: [Written]) -> List<Text> {
  found = writing.filter(it => it.color != ink and it.label.size >= 12.0).map(it => {
    cell = cell_under(@dive.depth, it.label.center) else panic("a number is off the reef")
    numbered(cell, it.label.text, it.color)
  })

  found.sorted()
}

test "measuring writes its steps on every cell of water" {
  set_time_limit(120s)
  screen = open_reef("maze-9999")
  reef = screen.board.reef
  screen.tab.click("Measure")
  screen.click(at("A1"))
  expect reef.steps(at("I10"), at("A1")) > 10
  expect screen.numbers(next_writing())
    == reef.water.map(cell => numbered(cell, "{reef.steps(cell, at("A1"))}", "#c9fbf1")).sorted()
}

// A pale, see-through aqua, which is no fish's color.
fn is_ripple(paint: TestColor) -> Bool {
  paint.b >= paint.g > max(140, paint.r + 30) and 100 < paint.a < 255
}

// Looks along the way in from `inner`, but a little to one side of the cell's number.
fn Screen.has_ripple(self, inner: Cell, cell: Cell) -> Bool {
  way = (center_of(cell) - center_of(inner)).angle() + 0.11
  [70.0, 71.0, 72.0].any(length => is_ripple(@paint_at(center_of(inner) + polar(way, length))))
}

fn Screen.is_bare_between(self, first: Cell, second: Cell) -> Bool {
  @paint_at(center_of(first).toward(center_of(second), 0.5)).a == 0
}

test "a hint's rings show in every cell, and don't join the crosses" {
  set_time_limit(120s)
  screen = open_reef("maze-77")
  for _ in 0..14 { screen.tab.click("Hint") }
  wait(250ms)
  expect headline(screen.tab) == "4 homes ruled out for Lemon"
  expect screen.is_bare_between(at("A1"), at("B1")) and screen.is_bare_between(at("B1"), at("C1"))
  for (inner, ring) in [("C7", "B7 C6 D7"), ("B7 C6 D7", "A7 B5 B8 C5 D5 E7 E8")] {
    for cell in cells(ring) {
      expect cells(inner).any(it => grid.touches(it, cell) and screen.has_ripple(it, cell))
    }
  }
}

test "a ripple crosses each step away from the center, and no step back" {
  set_time_limit(120s)
  screen = open_reef("maze-9999")
  (reef, center) = (screen.board.reef, at("F6"))
  screen.tab.click("Measure")
  screen.click(center)
  wait(250ms)
  for inner in reef.water {
    for cell in reef.ring(center, reef.steps(inner, center) + 1) {
      if not grid.touches(inner, cell) { continue }
      has_token = screen.board.clues.any(clue => clue.cells() == [cell])
      expect has_token or screen.has_ripple(inner, cell)
      expect inner == center or not screen.has_ripple(cell, inner)
    }
  }
}

test "each hint in a maze lights its clue, numbers its homes, and saves just its own crosses" {
  set_time_limit(5m)
  screen = open_reef("maze-9999")
  var marks = Notes {}
  while give_hint(screen.board, edit marks) is some(hint) {
    :ruled_out(step, _) = hint else panic("there's no wrong mark to mend")
    shown = illustrating(screen.board.reef, hint) else panic("it has rings")
    screen.tab.click("Hint")
    writing = next_writing()
    screen.expect_clues(writing)
    expect screen.numbers(writing)
      == shown.counts.map(it => numbered(it.cell, "{it.steps}", it.color)).sorted()
    expect screen.board.clues.filter(clue => screen.has_halo(clue)) == [step.clue]
    expect headline(screen.tab).starts_with("{step.ruled_out.size} home")
    expect headline(screen.tab).ends_with("for {name_of(step.demand.fish)}")
    saved = json.decode<Logbook>(screen.tab.stored(:local, "logbook") else "")
    expect marks.solves(screen.board) or saved.entry(screen.dive).notes == marks
  }

  expect screen.tab.is_visible("Finish")
}

// A number can cover a part of the halo's white rim, so this looks at both sides.
fn Screen.has_halo(self, clue: Clue) -> Bool {
  [-25.3, 25.3].any(x => {
    paint = @paint_at(middle(clue) + Point { x, y: -25.3 })
    min(paint.r, paint.b) > 190 and paint.a > 170
  })
}

pub fn Screen.lit_clues(self) -> List<Clue> {
  wait(250ms)
  @board.clues.filter(clue => @has_halo(clue))
}

// A humbug is striped, so this looks at two places on each fish.
fn Screen.is_at_home(self, fish: Fish) -> Bool {
  [-6.0, 6.0].any(
    x => @paint_at(center_of(@board.answer[fish]) + Point { x, y: -2.0 }) == paints[fish]
  )
}

test "on a finished maze, each of the five owners leaves home for a chase, and comes back" {
  set_time_limit(5m)
  screen = open_reef("maze-4")
  screen.place_all(screen.board.answer)
  screen.tab.set_reduced_motion(false)
  var seen: List<Text> = List.filled(5, "")
  for _ in 0..32 {
    wait(500ms)
    for fish in 0..5 {
      state = if screen.is_at_home(fish) { "home " } else { "away " }
      if not seen[fish].ends_with(state) { seen[fish].add(state) }
    }
  }

  for states in seen { expect states.starts_with("home away home") }
}

fn Screen.fish_at_home(self) -> List<Bool> {
  wait(250ms)
  List.filled_by(@board.fish_count(), fish => @is_at_home(fish))
}

test "with reduced motion, a finished reef shows each fish in its home, and stays that way" {
  set_time_limit(5m)
  (code, homes) = each(("maze-77", "C5 C9 I11 D11 I9"), ("channels-1", "C7 F9 C1 C4"))
  screen = open_reef(code)
  screen.place_all(cells(homes))
  expect headline(screen.tab) == "Every fish is home!"
  expect screen.fish_at_home() == List.filled(screen.board.fish_count(), true)
  middles = screen.board.reef.water.map(center_of)
  first = middles.map(point => screen.paint_at(point))
  wait(5s)
  expect middles.map(point => screen.paint_at(point)) == first
  screen.tab.reload()
  wait(250ms)
  expect middles.map(point => screen.paint_at(point)) == first
}

test "in the still picture of any reef, each home has its own fish in it, and no grazer" {
  set_time_limit(5m)
  depth = each(Depth.all)
  var rng = random.new(Int(depth))
  for _ in 0..2 {
    screen = open_reef(Dive { depth, number: 1 + rng.below(last_number) }.code())
    answer = screen.board.answer
    placed = List.filled_by(answer.size, fish => Patch { fish, cell: answer[fish] })
    var book = Logbook {}
    book.record(screen.dive, screen.board, Notes { placed })
    screen.tab.store(:local, "logbook", json.encode(book))
    expect screen.fish_at_home() == List.filled(answer.size, true)

    // A grazer's nose or tail would come in across one of the six edges.
    for home in answer {
      rim = List.filled_by(6, edge => center_of(home) + polar(F64(edge) * tau / 6.0, 40.0))
      expect not rim.any(point => is_grazer(screen.paint_at(point)))
    }

    screen.tab.close()
  }
}

pub fn Screen.measure(self, name: Str) {
  @tab.click("Measure")
  @click(at(name))
}

fn Screen.steps_to(self, name: Str, color: Str) -> List<Text> {
  reef = @board.reef
  reef.water.map(cell => numbered(cell, "{reef.steps(cell, at(name))}", color)).sorted()
}

// Lemon's side is the first, and Sapphire's the second.
fn Screen.expect_both_sides(self, first: Str, second: Str) {
  expect @numbers(next_writing())
    == (@steps_to(first, color_of(0)) + @steps_to(second, color_of(1))).sorted()
  expect @lit_clues().map(clue => clue.cells()) == [[at(first), at(second)]]
}

fn Screen.expect_plain_measurement(self, center: Str) {
  expect @numbers(next_writing()) == @steps_to(center, "#c9fbf1") and @lit_clues().is_empty()
}

test "both sides of a border are numbered in their fish's colors, and ripple from the center" {
  set_time_limit(120s)
  screen = open_reef("pool-1")
  (center, across) = each(("E5", "E6"), ("E6", "E5"))
  screen.measure(center)
  screen.tab.click("Both sides")
  screen.expect_both_sides("E5", "E6")
  shown = screen.numbers(next_writing())
  expect ["A1=6 #ffe14d", "A1=7 #7aa7ff", "C5=2 #ffe14d", "C5=2 #7aa7ff"].all(it => shown.has(it))

  // The cell that's measured from is outlined.
  rims = [center, across].map(name => screen.paint_at(center_of(at(name)) + polar(1.05, 37.5)))
  expect rims.map(it => it == TestColor { r: 201, g: 251, b: 241, a: 255 }) == [true, false]
}

test "Both sides goes through a cell's borders in order, until the center moves" {
  set_time_limit(5m)
  screen = open_reef("pool-17")
  screen.measure("B6")
  for across in ["A6", "B5"] {
    screen.tab.click("Both sides")
    screen.expect_both_sides("B6", across)
  }

  screen.tab.click("Both sides")
  screen.expect_plain_measurement("B6")
  screen.tab.press("b")
  screen.click(at("B6"))
  screen.expect_both_sides("B6", "A6")
  screen.click(at("E5"))
  screen.expect_plain_measurement("E5")
}
