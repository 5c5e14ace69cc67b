import test_tabs { BrowserTab, open_tab, wait }
import ../rules/sketches { names }
import ../support/canvas { canvas_of, next_frame }
import ../support/diver { open_reef }

with test_tabs

fn coral_on(tab: BrowserTab) -> Text {
  next_frame()
  canvas = canvas_of(tab)
  coral = canvas.cells().filter(cell => {
    paint = canvas.paint_at(center_of(cell), layer: "#scenery")
    paint.r > paint.g
  })

  names(coral)
}

test "coral is drawn where it is, and again for another reef or another size" {
  tab = open_tab("/")
  expect coral_on(tab) == "A5 B3 B5 B6 C4 D1 D3 E1 F1 F2 F3"
  tab.click("Tide pool 1")
  tab.click("Tide pool 2, not started")
  expect coral_on(tab) == "A1 A2 A3 B4 B6 C1 C2 D4 D6 F1 F4 F5 F6"
  tab.resize(1400, 500)
  expect coral_on(tab) == "A1 A2 A3 B4 B6 C1 C2 D4 D6 F1 F4 F5 F6"
}

test "a maze's coral is drawn where it is" {
  tab = open_reef("maze-9999")
  canvas = canvas_of(tab)
  wait(250ms)
  for cell in canvas.cells() {
    paint = canvas.paint_at(center_of(cell), layer: "#scenery")
    expect (paint.r < paint.g) == canvas.board.reef.water.has(cell)
  }
}
