// The page tests' eyes. They read back what's painted on the reef, in the picture's own units.
import test_tabs { BrowserTab, TestColor, css, wait }
import ../draw/layout { Camera, Point, center_of }
import ../rules/clues { Clue }
import ../rules/depths { Depth }
import ../rules/gardens { Fish }
import ../rules/generator { generate }
import ../rules/grid { Cell }
import ../rules/puzzle { Puzzle }
import ../rules/sketches { at, names }
import ./diver { camera_of, dive_of }

// It's good until the tab changes its reef or its size.
pub data Canvas { tab: BrowserTab, depth: Depth, board: Puzzle, camera: Camera }

pub fn canvas_of(tab: BrowserTab) -> Canvas {
  dive = dive_of(tab)
  Canvas { tab, depth: dive.depth, board: generate(dive), camera: camera_of(tab) }
}

// This is at the browser's own frame rate.
pub fn next_frame() { wait(20ms) }

pub fn Canvas.paint_at(self, point: Point, layer: Str = "#reef") -> TestColor {
  pixel = @camera.to_pixels(point)
  @tab.color_at(css(layer), pixel.x, pixel.y)
}

// The paint at this offset from the middle of a cell.
pub fn Canvas.color(self, name: Str, x: F64, y: F64) -> TestColor {
  @paint_at(center_of(at(name)) + Point { x, y })
}

pub fn Canvas.cells(self) -> List<Cell> { grid.cells(@depth.columns, @depth.rows) }

// The cells whose paint passes a test, at this offset from their middles.
pub fn cells_where(tab: BrowserTab, x: F64, y: F64, passes: fn(TestColor) -> Bool) -> Text {
  next_frame()
  canvas = canvas_of(tab)
  names(canvas.cells().filter(cell => passes(canvas.paint_at(center_of(cell) + Point { x, y }))))
}

// The cells that are crossed out for the chosen fish.
pub fn darkened(tab: BrowserTab) -> Text {
  cells_where(tab, -27.0, -16.0, paint => paint.a > 140 and paint.g < 40)
}

pub const lemon = TestColor { r: 255, g: 225, b: 77, a: 255 }
pub const sapphire = TestColor { r: 122, g: 167, b: 255, a: 255 }

// Each fish's own color.
pub const paints = [
  lemon,
  sapphire,
  TestColor { r: 255, g: 138, b: 61, a: 255 },
  TestColor { r: 244, g: 247, b: 245, a: 255 },
  TestColor { r: 255, g: 138, b: 216, a: 255 },
]

const garden_tints = [
  (210, 180, 20),
  (80, 115, 230),
  (240, 90, 10),
  (180, 195, 200),
  (220, 80, 170),
]

// The fish whose garden has this tint. A canvas rounds a color that's see-through.
pub fn gardener_of(paint: TestColor) -> Fish? {
  garden_tints.find_where(((r, g, b)) => {
    errors = [paint.r - r, paint.g - g, paint.b - b].map(error => error.abs())
    paint.a == 153 and errors.all(error => error < 3) and errors.sum() < 6
  })
}

pub fn middle(clue: Clue) -> Point {
  match clue {
    :border(near, far) => center_of(near.cell).toward(center_of(far.cell), 0.5)
    :dispute(cell, _, _) => center_of(cell)
    :garden(patch, _) => center_of(patch.cell)
  }
}

// A number can cover a part of the halo's white rim, so this looks at both sides.
fn Canvas.has_halo(self, clue: Clue) -> Bool {
  [-25.3, 25.3].any(x => {
    paint = @paint_at(middle(clue) + Point { x, y: -25.3 })
    min(paint.r, paint.b) > 190 and paint.a > 170
  })
}

pub fn Canvas.lit_clues(self) -> List<Clue> {
  wait(250ms)
  @board.clues.filter(clue => @has_halo(clue))
}
