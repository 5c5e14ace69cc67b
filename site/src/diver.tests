// Helpers for page tests, which point at cells and read the canvas by the cells' names. Most play
// the first tide pool, where Lemon lives in E4 and Sapphire in D6.
//
//     A  . . = . # . 12
//     B   . . # . # # .
//     C  . . . # . . .
//     D   # . # .|. S .
//     E  # . . L .|. .
//     F   # # # . . . .
import test_tabs { BrowserTab, TestColor, css, wait }
import ./draw/layout { Camera, Point, center_of }
import ./rules/sketches { at }

// Where a point of a tide pool's cell is on the canvas. `offset` is from its center.
pub fn spot(tab: BrowserTab, name: Str, offset: Point = Point {}) -> Point {
  box = tab.bounding_box(css("#reef"))
  Camera.fitting(:pool, Point { x: box.width, y: box.height })
    .to_pixels(center_of(at(name)) + offset)
}

pub fn color(tab: BrowserTab, name: Str, x: F64, y: F64, canvas: Str = "#reef") -> TestColor {
  pixel = spot(tab, name, offset: Point { x, y })
  tab.color_at(css(canvas), pixel.x, pixel.y)
}

pub fn next_frame() { wait(20ms) }

pub const lemon = TestColor { r: 255, g: 225, b: 77, a: 255 }
pub const sapphire = TestColor { r: 122, g: 167, b: 255, a: 255 }
