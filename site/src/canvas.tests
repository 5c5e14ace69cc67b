// Reads the reef's canvas back at every depth, and compares it with the proved rules.
import json
import math { tau }
import random
import test_tabs { BrowserTab, TestColor, css, open_blank_tab, wait }
import ./draw/arrangement { arrange }
import ./draw/layout { Camera, Label, Point, cell_under, center_of, polar }
import ./draw/lettering { Lettering }
import ./draw/shapes { Pen, ink }
import ./lesson { illustrating }
import ./logbook { Logbook }
import ./rules/clues { Clue, Patch }
import ./rules/depths { Depth, Dive, last_number }
import ./rules/gardens { Fish, claimants }
import ./rules/generator { generate }
import ./rules/grid { Cell }
import ./rules/hints { give_hint }
import ./rules/notes { Notes }
import ./rules/puzzle { Puzzle }
import ./rules/sketches { at, cells, names }
import ./species { color_of, name_of }
import ./support/canvas { is_grazer, lemon, sapphire }
import ./support/diver { headline, select }

// It paints nothing, so a label's place shows what the label would be written on.
pub data UnpaintedLettering {}

pub UnpaintedLettering is Lettering {
  fn write(self, _pen: Pen, _label: Label, _color: Str) {}
}

with test_tabs, Lettering = UnpaintedLettering {}

const paints = [
  lemon,
  sapphire,
  TestColor { r: 255, g: 138, b: 61, a: 255 },
  TestColor { r: 244, g: 247, b: 245, a: 255 },
  TestColor { r: 255, g: 138, b: 216, a: 255 },
]

pub data Screen { tab: BrowserTab, dive: Dive, board: Puzzle, camera: Camera }

// With reduced motion, one frame shows the rings fully spread.
pub fn open_reef(code: Str, on_phone: Bool = false) -> Screen {
  dive = Dive.from_code(code) else panic("there's no such reef")
  tab = open_blank_tab()
  tab.set_reduced_motion(true)
  tab.set_frame_rate(4)
  if on_phone { tab.resize(375, 700, pixel_ratio: 3.0) }
  tab.visit("/?reef={code}")
  box = tab.bounding_box(css("#reef"))
  camera = Camera.fitting(dive.depth, Point { x: box.width, y: box.height })
  Screen { tab, dive, board: generate(dive), camera }
}

pub fn Screen.paint_at(self, point: Point) -> TestColor {
  pixel = @camera.to_pixels(point)
  @tab.color_at(css("#reef"), pixel.x, pixel.y)
}

pub fn Screen.click(self, cell: Cell) {
  pixel = @camera.to_pixels(center_of(cell))
  @tab.point_at(css("#reef"), pixel.x, pixel.y)
  @tab.pointer_down()
  @tab.pointer_up()
}

fn Screen.place_all(self, homes: [Cell]) {
  @tab.click("Place")
  for fish, home in homes {
    select(@tab, name_of(fish))
    @click(home)
  }
}

// A humbug is striped, so this looks at two places on each fish.
fn Screen.is_at_home(self, fish: Fish) -> Bool {
  [-6.0, 6.0].any(
    x => @paint_at(center_of(@board.answer[fish]) + Point { x, y: -2.0 }) == paints[fish]
  )
}

test "on a finished maze, each of the five owners leaves home for a chase, and comes back" {
  set_time_limit(5m)
  screen = open_reef("maze-4")
  screen.place_all(screen.board.answer)
  screen.tab.set_reduced_motion(false)
  var seen: List<Text> = List.filled(5, "")
  for _ in 0..32 {
    wait(500ms)
    for fish in 0..5 {
      state = if screen.is_at_home(fish) { "home " } else { "away " }
      if not seen[fish].ends_with(state) { seen[fish].add(state) }
    }
  }

  for states in seen { expect states.starts_with("home away home") }
}

fn Screen.fish_at_home(self) -> List<Bool> {
  wait(250ms)
  List.filled_by(@board.fish_count(), fish => @is_at_home(fish))
}

test "with reduced motion, a finished reef shows each fish in its home, and stays that way" {
  set_time_limit(5m)
  (code, homes) = each(("maze-77", "C5 C9 I11 D11 I9"), ("channels-1", "C7 F9 C1 C4"))
  screen = open_reef(code)
  screen.place_all(cells(homes))
  expect headline(screen.tab) == "Every fish is home!"
  expect screen.fish_at_home() == List.filled(screen.board.fish_count(), true)
  middles = screen.board.reef.water.map(center_of)
  first = middles.map(point => screen.paint_at(point))
  wait(5s)
  expect middles.map(point => screen.paint_at(point)) == first
  screen.tab.reload()
  wait(250ms)
  expect middles.map(point => screen.paint_at(point)) == first
}

test "in the still picture of any reef, each home has its own fish in it, and no grazer" {
  set_time_limit(5m)
  depth = each(Depth.all)
  var rng = random.new(Int(depth))
  for _ in 0..2 {
    screen = open_reef(Dive { depth, number: 1 + rng.below(last_number) }.code())
    answer = screen.board.answer
    placed = List.filled_by(answer.size, fish => Patch { fish, cell: answer[fish] })
    var book = Logbook {}
    book.record(screen.dive, screen.board, Notes { placed })
    screen.tab.store(:local, "logbook", json.encode(book))
    expect screen.fish_at_home() == List.filled(answer.size, true)

    // A grazer's nose or tail would come in across one of the six edges.
    for home in answer {
      rim = List.filled_by(6, edge => center_of(home) + polar(F64(edge) * tau / 6.0, 40.0))
      expect not rim.any(point => is_grazer(screen.paint_at(point)))
    }

    screen.tab.close()
  }
}
