// Helpers for page tests, which point at cells and read the canvas by the cells' names. Most play
// the first tide pool, where Lemon lives in E4 and Sapphire in D6.
//
//     A  . . = . # . 12
//     B   . . # . # # .
//     C  . . . # . . .
//     D   # . # .|. S .
//     E  # . . L .|. .
//     F   # # # . . . .
import test_tabs { BrowserTab, TestColor, css, wait }
import ./draw/layout { Camera, Point, center_of }
import ./rules/grid
import ./rules/sketches { at }

// Where a point of a tide pool's cell is on the canvas. `offset` is from its center.
pub fn spot(tab: BrowserTab, name: Str, offset: Point = Point {}) -> Point {
  box = tab.bounding_box(css("#reef"))
  Camera.fitting(:pool, Point { x: box.width, y: box.height })
    .to_pixels(center_of(at(name)) + offset)
}

pub fn color(tab: BrowserTab, name: Str, x: F64, y: F64, canvas: Str = "#reef") -> TestColor {
  pixel = spot(tab, name, offset: Point { x, y })
  tab.color_at(css(canvas), pixel.x, pixel.y)
}

pub fn next_frame() { wait(20ms) }

pub const lemon = TestColor { r: 255, g: 225, b: 77, a: 255 }
pub const sapphire = TestColor { r: 122, g: 167, b: 255, a: 255 }

// Its body, fins and stripes are all grayer than any fish or garden.
pub fn is_grazer(paint: TestColor) -> Bool {
  paint.a == 255 and 80 < paint.r < 200 and paint.g <= paint.r and (paint.r - paint.b).abs() < 35
}

pub fn point(tab: BrowserTab, name: Str) {
  pixel = spot(tab, name)
  tab.point_at(css("#reef"), pixel.x, pixel.y)
}

// Presses in the first of these cells, moves straight to each of the others, and lets go.
pub fn sweep(tab: BrowserTab, names: Str) {
  for index, name in names.words().list() {
    point(tab, name)
    if index == 0 { tab.pointer_down() }
  }

  tab.pointer_up()
}

pub fn select(tab: BrowserTab, fish: Str) { tab.click(css(".fish", showing: fish)) }

pub fn cards(tab: BrowserTab) -> List<Text> { tab.texts(css(".fish small")) }

// The cells whose paint passes a test, at this offset from their centers.
pub fn cells_where(tab: BrowserTab, x: F64, y: F64, passes: fn(TestColor) -> Bool) -> Text {
  next_frame()
  grid.cells(7, 6)
    .map(cell => grid.name_of(cell))
    .filter(name => passes(color(tab, name, x, y)))
    .join(" ")
}

pub fn darkened(tab: BrowserTab) -> Text {
  cells_where(tab, -27.0, -16.0, paint => paint.a > 140 and paint.g < 40)
}

pub fn place(tab: BrowserTab, fish: Str, name: Str) {
  select(tab, fish)
  tab.click("Place")
  sweep(tab, name)
}

pub fn solve(tab: BrowserTab) {
  place(tab, "Lemon", "E4")
  place(tab, "Sapphire", "D6")
}

pub fn headline(tab: BrowserTab) -> Text { tab.texts(css(".coach h2"))[0] }
pub fn advice(tab: BrowserTab) -> Text { tab.texts(css(".coach p"))[0] }

pub fn measure(tab: BrowserTab, name: Str) {
  tab.click("Measure")
  sweep(tab, name)
}

// Each fish's steps from the center, or from each side in turn.
pub fn lists(tab: BrowserTab) -> List<Text> {
  tab.texts(css(".distances tbody tr > :not(:first-child)"))
}

pub fn pick(tab: BrowserTab, kind: Str, steps: Int) {
  tab.click(kind)
  tab.type("Steps", "{steps}")
}

pub fn cross_out(tab: BrowserTab) { tab.click(css(".cross-out")) }

// What a screen reader is told of the group that's picked.
pub fn group(tab: BrowserTab) -> Text { tab.texts(css("#group")).join("") }

pub fn has_group_controls(tab: BrowserTab) -> Bool { tab.count(css(".cross-out")) > 0 }
