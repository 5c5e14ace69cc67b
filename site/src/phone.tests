// The page on a phone, where all of it has to fit and be legible.
import test_tabs { BrowserTab, TestColor, css }
import ./draw/lettering { Lettering }
import ./draw/shapes { ink }
import ./rules/grid
import ./rules/sketches { at }
import ./support/canvas { canvas_of, paints }
import ./support/diver { cards, group, land, measure, open_reef, pixel_of, slide }
import ./support/writing { UnpaintedLettering, initials, legible, next_writing }

with test_tabs, Lettering = UnpaintedLettering {}

test "a maze can be read and penciled on a phone" {
  set_time_limit(120s)
  tab = open_reef("maze-77", on_phone: true)
  canvas = canvas_of(tab)
  reef = canvas.board.reef
  letters = legible(canvas)
  expect ["B10=S", "B10=H", "G10=G", "G10=5"].all(label => letters.has(label))
  measure(tab, "C7")
  steps = reef.water.map(cell => "{grid.name_of(cell)}={reef.steps(cell, at("C7"))}")
  expect legible(canvas) == (letters + steps).sorted()
  tab.click("Pencil")
  land(tab, 1, pixel_of(tab, "A1"))
  slide(tab, 1, pixel_of(tab, "A3"))
  tab.finger_up()
  expect cards(tab)[0] == "62 homes left" and not tab.overflows_horizontally(css("html"))
}

test "on a phone, all that's written at any depth is at least 9 pixels, and on its own paint" {
  set_time_limit(120s)
  tab = open_reef(each("pool-36", "lagoon-9999", "channels-9999", "maze-9999"), on_phone: true)
  canvas = canvas_of(tab)
  for _ in 0..8 {
    if tab.is_visible("Hint") { tab.click("Hint") }
    writing = next_writing()
    expect writing.count(it => it.color == ink) == 2 * canvas.board.clues.size
    expect writing.all(it => it.label.size * canvas.camera.scale >= 9.0)
  }

  for it in next_writing() {
    paper = canvas.paint_at(it.label.center)
    if initials.find(it.label.text) is some(fish) { expect paper == paints[fish] }
    expect if it.color == ink {
      paints.has(paper)
    } else {
      paper == TestColor { r: 8, g: 34, b: 47, a: 255 }
    }
  }
}

// All of the reef and of each control is on the screen, and the page hasn't scrolled.
fn expect_all_in_view(tab: BrowserTab) {
  for box in tab.bounding_boxes(css("h1, #reef, .fish, .actions, .measuring :is(button, input)")) {
    expect box.x >= -0.5
      and box.x + box.width <= 375.5
      and box.y >= 0.0
      and box.y + box.height <= 700.0
  }

  expect not tab.overflows_horizontally(css("html"))
    and not tab.overflows_horizontally(css(".measuring"))
}

test "on a phone, a maze's groups can be read and crossed out with the whole reef in view" {
  set_time_limit(5m)
  tab = open_reef("maze-77", on_phone: true)
  canvas = canvas_of(tab)
  before = tab.bounding_box(css("#reef"))
  measure(tab, "C7")
  tab.tap("Both sides")
  expect legible(canvas).filter(it => it.starts_with("B10="))
    == ["B10=3", "B10=4", "B10=H", "B10=S"]
  for it in next_writing().filter(written => written.color == ink) {
    expect paints.has(canvas.paint_at(it.label.center))
  }

  for control in [css(".fish", showing: "Sapphire"), "Nearer"] { tab.tap(control) }
  expect group(tab).starts_with("50 homes for Sapphire, nearer to Lemon’s side")
  expect_all_in_view(tab)
  for control in [css(".cross-out"), "Equally far"] { tab.tap(control) }
  expect group(tab).ends_with(": G11, H11.")
  tab.tap(css(".cross-out"))
  measure(tab, "G10")
  for control in [css(".fish", showing: "Talbot"), "Or more"] { tab.tap(control) }
  for _ in 0..10 { tab.tap("One step more") }
  tab.tap(css(".cross-out"))
  expect cards(tab)[1] == "13 homes left" and cards(tab)[4] == "55 homes left"
  expect_all_in_view(tab)
  expect tab.bounding_box(css("#reef")) == before
}
