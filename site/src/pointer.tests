import test_tabs { css, open_tab }
import ./support/canvas { cells_where, darkened, lemon }
import ./support/diver { cards, pixel_of, point, select, sweep }

with test_tabs

test "a click crosses out a home for the chosen fish alone, and another rubs it out" {
  tab = open_tab("/")
  sweep(tab, "C2")
  expect cards(tab) == ["30 homes left", "31 homes left"]
  expect darkened(tab) == "C2"
  select(tab, "Sapphire")
  expect darkened(tab) == ""
  select(tab, "Lemon")
  sweep(tab, "C2")
  expect cards(tab) == ["31 homes left", "31 homes left"]
}

test "a quick drag there and back crosses out all the water on its way, and is one step to undo" {
  tab = open_tab("/")
  sweep(tab, "C1 C7 C2")
  expect darkened(tab) == "C1 C2 C3 C5 C6 C7"
  tab.click("Undo")
  expect cards(tab)[0] == "31 homes left" and tab.is_disabled("Undo")
  tab.click("Redo")
  expect cards(tab)[0] == "25 homes left"
}

test "dots show where a fish could still live while another is chosen" {
  tab = open_tab("/")
  sweep(tab, "A1 A7 B7 B1 C1 C7 D7 D1 E1 E7")
  select(tab, "Sapphire")
  expect cells_where(tab, 0.0, -34.0, paint => paint == lemon) == "F4 F5 F6 F7"
}

test "a click on coral does nothing" {
  tab = open_tab("/")
  sweep(tab, "C4")
  expect tab.is_disabled("Undo") and tab.is_disabled("Start over")
}

test "starting over can be undone" {
  tab = open_tab("/")
  sweep(tab, "C1 C3")
  tab.click("Start over")
  expect cards(tab)[0] == "31 homes left"
  tab.click("Undo")
  expect cards(tab)[0] == "28 homes left"
}

test "a stroke that's let go outside the reef ends there" {
  tab = open_tab("/")
  point(tab, "C1")
  tab.pointer_down()
  tab.point_at(css("#reef"), -10.0, pixel_of(tab, "C1").y)
  tab.pointer_up()
  point(tab, "C3")
  expect cards(tab)[0] == "30 homes left" and tab.is_enabled("Undo")
}

test "a tap on Undo in the middle of a mouse's drag takes back just that stroke, and ends it" {
  tab = open_tab("/")
  sweep(tab, "A1")
  point(tab, "C1")
  tab.pointer_down()
  point(tab, "C2")
  tab.tap("Undo")
  point(tab, "C3")
  tab.pointer_up()
  expect darkened(tab) == "A1"
}

test "each button does the same in the middle of a drag as it would once that was let go" {
  set_time_limit(120s)
  button = each("Hint", "Undo", "Redo", "Start over", "Place", css(".fish", showing: "Sapphire"))
  outcomes = ["let go", "held"].map(grip => {
    tab = open_tab("/", browser: grip)
    for name in ["A1", "A2"] { sweep(tab, name) }
    tab.click("Undo")
    point(tab, "C1")
    tab.pointer_down()
    if grip == "let go" { tab.pointer_up() }
    if tab.is_enabled(button) { tab.tap(button) }
    point(tab, "C3")
    if grip == "held" { tab.pointer_up() }
    (cards(tab), tab.stored(:local, "logbook"))
  })

  expect outcomes[0] == outcomes[1]
}
