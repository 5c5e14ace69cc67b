// The page tests' hands. They play whichever reef a tab shows by the names of its cells, and read
// its controls and its save. canvas.tests and writing.tests read what's painted.
//
// Most tests play the first tide pool, where Lemon lives in E4 and Sapphire in D6.
//
//     A  . . = . # . 12
//     B   . . # . # # .
//     C  . . . # . . .
//     D   # . # .|. S .
//     E  # . . L .|. .
//     F   # # # . . . .
import json
import test_tabs { BrowserTab, css, open_blank_tab }
import ../draw/layout { Camera, Point, center_of }
import ../logbook { Logbook }
import ../rules/depths { Dive }
import ../rules/sketches { at }
import ../species { name_of }

// With reduced motion, one frame shows the rings fully spread.
pub fn open_reef(code: Str, on_phone: Bool = false) -> BrowserTab {
  tab = open_blank_tab()
  tab.set_reduced_motion(true)
  tab.set_frame_rate(4)
  if on_phone { tab.resize(375, 700, pixel_ratio: 3.0) }
  tab.visit("/?reef={code}")
  tab
}

pub fn dive_of(tab: BrowserTab) -> Dive {
  Dive.from_code(tab.address().replace("/?reef=", "")) else panic("the address names a reef")
}

pub fn camera_of(tab: BrowserTab) -> Camera {
  box = tab.bounding_box(css("#reef"))
  Camera.fitting(dive_of(tab).depth, Point { x: box.width, y: box.height })
}

// The middle of a cell, from the canvas's top left corner.
pub fn pixel_of(tab: BrowserTab, name: Str) -> Point {
  camera_of(tab).to_pixels(center_of(at(name)))
}

pub fn point(tab: BrowserTab, name: Str) {
  pixel = pixel_of(tab, name)
  tab.point_at(css("#reef"), pixel.x, pixel.y)
}

// Presses in the first of these cells, moves straight to each of the others, and lets go. With just
// one cell, that's a click.
pub fn sweep(tab: BrowserTab, names: Str) {
  for index, name in names.words().list() {
    point(tab, name)
    if index == 0 { tab.pointer_down() }
  }

  tab.pointer_up()
}

pub fn land(tab: BrowserTab, finger: Int, pixel: Point) {
  tab.finger_down(css("#reef"), pixel.x, pixel.y, finger: finger)
}

pub fn slide(tab: BrowserTab, finger: Int, pixel: Point) {
  tab.finger_move(css("#reef"), pixel.x, pixel.y, finger: finger)
}

pub fn press_each(tab: BrowserTab, keys: Str) {
  for key in keys.words() { tab.press(key) }
}

pub fn select(tab: BrowserTab, fish: Str) { tab.click(css(".fish", showing: fish)) }

pub fn place(tab: BrowserTab, fish: Str, name: Str) {
  select(tab, fish)
  tab.click("Place")
  sweep(tab, name)
}

// `homes` has a cell for each fish in turn.
pub fn place_all(tab: BrowserTab, homes: Str) {
  tab.click("Place")
  for fish, home in homes.words().list() {
    select(tab, name_of(fish))
    sweep(tab, home)
  }
}

// This is for the first tide pool.
pub fn solve(tab: BrowserTab) { place_all(tab, "E4 D6") }

pub fn measure(tab: BrowserTab, name: Str) {
  tab.click("Measure")
  sweep(tab, name)
}

pub fn pick(tab: BrowserTab, kind: Str, steps: Int) {
  tab.click(kind)
  tab.type("Steps", "{steps}")
}

pub fn cross_out(tab: BrowserTab) { tab.click(css(".cross-out")) }

pub fn cards(tab: BrowserTab) -> List<Text> { tab.texts(css(".fish small")) }
pub fn headline(tab: BrowserTab) -> Text { tab.texts(css(".coach h2"))[0] }
pub fn advice(tab: BrowserTab) -> Text { tab.texts(css(".coach p"))[0] }

// Each fish's steps from the center, or from each side in turn.
pub fn lists(tab: BrowserTab) -> List<Text> {
  tab.texts(css(".distances tbody tr > :not(:first-child)"))
}

// What a screen reader is told of the measurement, and of the group that's picked.
pub fn origins(tab: BrowserTab) -> Text { tab.texts(css("#origins")).join("") }
pub fn group(tab: BrowserTab) -> Text { tab.texts(css("#group")).join("") }

pub fn has_group_controls(tab: BrowserTab) -> Bool { tab.count(css(".cross-out")) > 0 }

pub fn saved_by(tab: BrowserTab) -> Logbook {
  json.decode<Logbook>(tab.stored(:local, "logbook") else `{}`)
}
