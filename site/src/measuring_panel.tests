import test_tabs { BrowserTab, css, open_tab, wait }
import ./support/canvas { canvas_of, cells_where, darkened, next_frame }
import ./support/diver {
  cards, cross_out, group, has_group_controls, headline, lists, measure, origins, pick, place,
  point, select, sweep,
}

with test_tabs

fn open_pool(number: Int = 1) -> BrowserTab {
  tab = open_tab("/?reef=pool-{number}")
  tab.set_frame_rate(1)
  tab
}

const sides_of_e5 = "Measuring from Lemon’s side in E5 and Sapphire’s side in E6."

test "Both sides is only offered on a border, and not for a hint's rings" {
  set_time_limit(120s)
  tab = open_pool()
  measure(tab, "A3")
  tab.press("b")
  expect not tab.is_visible("Both sides") and origins(tab) == "Measuring from the center in A3."
  sweep(tab, "E5")
  expect tab.is_visible("Both sides")
  tab.click("Hint")
  tab.press("b")
  expect not tab.is_visible("Both sides") and origins(tab) == ""
}

test "holding B shows both sides once, and the cursor says its steps to each" {
  set_time_limit(120s)
  tab = open_pool()
  measure(tab, "E5")
  point(tab, "A1")
  expect tab.texts(css("#cursor")) == ["A1: open for Lemon, 6 steps from the center"]
  tab.key_down("b")
  tab.key_repeat("b")
  tab.key_up("b")
  expect origins(tab) == sides_of_e5 and tab.attribute("Both sides", "aria-pressed") == "true"
  expect tab.texts(css("#cursor"))
    == ["A1: open for Lemon, 6 steps from Lemon’s side, 7 steps from Sapphire’s side"]
}

test "the lists count every home that's left, wherever a fish is placed, even during a stroke" {
  set_time_limit(120s)
  tab = open_pool()
  place(tab, "Sapphire", "E6")
  measure(tab, "A3")
  expect lists(tab) == ["0 to 8 steps", "0 to 8 steps"]
  tab.click("Pencil")
  point(tab, "A3")
  tab.pointer_down()
  expect lists(tab) == ["0 to 8 steps", "1 to 8 steps"]
  tab.pointer_up()
  tab.click("Undo")
  expect lists(tab) == ["0 to 8 steps", "0 to 8 steps"]
}

test "with both sides showing, each fish has a list for each side" {
  set_time_limit(120s)
  tab = open_pool()
  sweep(tab, "E6")
  measure(tab, "E6")
  tab.click("Both sides")
  expect tab.texts(css(".distances thead th"))
    == ["Fish", "From Lemon’s side", "From Sapphire’s side"]
  expect tab.texts(css(".distances strong")) == ["Lemon", "Sapphire"]
  expect lists(tab) == ["0 to 6 steps", "1 to 7 steps", "0 to 6 steps", "0 to 7 steps"]
}

fn offer(tab: BrowserTab) -> Text { tab.texts(css(".cross-out > *")).join(", ") }

// The cells that are painted pale, as a group's are.
fn paled(tab: BrowserTab) -> Text {
  wait(1s)
  cells_where(tab, -27.0, -16.0, paint => paint.r > 170 and paint.b > 240 and paint.a > 100)
}

// The button still takes a press, since it keeps the focus.
fn expect_nothing_to_cross_out(tab: BrowserTab) {
  before = tab.stored(:local, "logbook")
  expect tab.attribute(css(".cross-out"), "aria-disabled") == "true"
  tab.press_in(css(".cross-out"), "enter")
  expect tab.stored(:local, "logbook") == before
}

test "a group is shown first, and then crossed out as one step that's saved" {
  set_time_limit(120s)
  tab = open_pool()
  tab.set_reduced_motion(true)
  measure(tab, "A3")
  expect lists(tab) == ["0 to 8 steps", "0 to 8 steps"] and group(tab) == "" and paled(tab) == ""
  expect_nothing_to_cross_out(tab)
  pick(tab, "Or more", 6)
  expect offer(tab) == "Cross out 9 homes for Lemon, 6 or more steps from the center"
  expect group(tab)
    == "9 homes for Lemon, 6 or more steps from the center: A6, A7, B7, D7, E7, F4, F5, F6, F7."
  expect paled(tab) == "A6 A7 B7 D7 E7 F4 F5 F6 F7"
  expect cards(tab)[0] == "31 homes left" and tab.is_disabled("Undo")
  cross_out(tab)
  expect cards(tab)[0] == "22 homes left" and paled(tab) == ""
  pick(tab, "Exactly", 2)
  expect paled(tab) == "A1 B1 B4 C2 C3"
  cross_out(tab)
  expect cards(tab) == ["17 homes left", "31 homes left"]
  expect lists(tab) == ["0, 1 or 3 to 5 steps", "0 to 8 steps"]
  pick(tab, "Or more", 7)
  expect offer(tab) == "No homes to cross out for Lemon, 7 or more steps from the center"
  expect_nothing_to_cross_out(tab)
  tab.click("Undo")
  expect cards(tab)[0] == "22 homes left" and tab.is_visible("Hide rings")
  expect_nothing_to_cross_out(tab)
  tab.click("Redo")
  tab.reload()
  wait(1s)
  expect cards(tab)[0] == "17 homes left" and not has_group_controls(tab)
  expect darkened(tab) == "A1 A6 A7 B1 B4 B7 C2 C3 D7 E7 F4 F5 F6 F7"
}

test "homes can be crossed out by which side of a border is nearer" {
  set_time_limit(120s)
  tab = open_pool()
  measure(tab, "E5")
  expect not tab.is_visible("Nearer") and not tab.is_visible("Equally far")
  for control in ["Both sides", "Sapphire’s side", "Nearer"] { tab.click(control) }
  expect offer(tab) == "Cross out 10 homes for Lemon, nearer to Sapphire’s side"
  cross_out(tab)
  tab.click("Equally far")
  expect group(tab)
    == "8 homes for Lemon, equally far from both sides: A2, A3, A4, B4, C5, C6, D5, F5."
  cross_out(tab)
  select(tab, "Sapphire")
  cross_out(tab)
  for control in ["Nearer", "Lemon’s side"] { tab.click(control) }
  cross_out(tab)
  expect cards(tab) == ["13 homes left", "10 homes left"]
  expect lists(tab)[2..] == ["1 to 6 steps", "0 to 5 steps"]
  pick(tab, "Or more", 0)
  expect group(tab).ends_with(": A6, A7, B7, C7, D6, D7, E6, E7, F6, F7.")
}

test "each of a cell's borders has its own groups" {
  set_time_limit(120s)
  tab = open_pool(number: 17)
  measure(tab, "B6")
  for expected in [["11", "3", "16"], ["11", "17", "2"]] {
    tab.click("Both sides")
    expect group(tab) == ""
    for at, control in ["Nearer", "Sapphire’s side", "Equally far"] {
      tab.click(control)
      expect group(tab).starts_with("{expected[at]} homes for Lemon")
    }
  }

  expect group(tab).ends_with(": A6, F4.")
  tab.click("Both sides")
  expect group(tab) == "" and lists(tab).size == 2
}

test "the steps go from 0 to the farthest water from the side that's picked" {
  set_time_limit(120s)
  tab = open_pool()
  measure(tab, "E5")
  for control in ["Both sides", "Sapphire’s side", "One step fewer"] { tab.click(control) }
  expect group(tab) == "1 home for Lemon, exactly 0 steps from Sapphire’s side: E6."
  tab.press_in("Steps", "end")
  tab.click("One step more")
  expect group(tab) == "1 home for Lemon, exactly 7 steps from Sapphire’s side: A1."
  tab.click("Lemon’s side")
  expect tab.value("Steps") == "6" and tab.attribute("Steps", "max") == "6"
  tab.click("Put the group away")
  expect group(tab) == "" and origins(tab) == sides_of_e5
}

test "a real home is crossed out like any other, and its fish is taken back" {
  set_time_limit(120s)
  tab = open_pool()
  place(tab, "Sapphire", "E6")
  place(tab, "Lemon", "E4")
  measure(tab, "A3")
  expect lists(tab) == ["0 to 8 steps", "0 to 8 steps"]
  pick(tab, "Exactly", 5)
  expect group(tab) == "5 homes for Lemon, exactly 5 steps from the center: C7, D6, E4, E5, E6."
  before = tab.stored(:local, "logbook")
  cross_out(tab)
  expect cards(tab) == ["26 homes left", "placed"] and headline(tab) == "How far is it?"
  tab.click("Undo")
  expect tab.stored(:local, "logbook") == before
  for control in ["Redo", "Hint"] { tab.click(control) }
  expect headline(tab) == "One cross too many for Lemon" and not has_group_controls(tab)
}

test "a fish with no homes left has no group, until a cross is rubbed out" {
  set_time_limit(120s)
  tab = open_pool()
  measure(tab, "A7")
  pick(tab, "Or more", 0)
  cross_out(tab)
  expect lists(tab) == ["no homes left", "0 to 10 steps"]
  for (kind, steps) in [("Or more", 0), ("Exactly", 1), ("Or fewer", 10)] {
    pick(tab, kind, steps)
    expect_nothing_to_cross_out(tab)
  }

  tab.click("Pencil")
  sweep(tab, "A6")
  expect lists(tab)[0] == "1 step" and offer(tab).starts_with("Cross out 1 home for Lemon")
  expect tab.texts(css("#cursor"))
    == ["A6: open for Lemon, Lemon is here, 1 step from the center, in the group"]
}

test "both sides and the group stay through changes of marks, fish and tool" {
  set_time_limit(120s)
  tab = open_pool()
  measure(tab, "E5")
  for control in ["Both sides", "Equally far"] { tab.click(control) }
  for control in [
    css(".cross-out"),
    "Undo",
    "Redo",
    "Place",
    css(".fish", showing: "Sapphire"),
    "Pencil",
  ] {
    tab.click(control)
    expect origins(tab) == sides_of_e5 and group(tab).contains("equally far")
  }
}

test "whatever hides the rings hides the group and its controls" {
  set_time_limit(5m)
  tab = open_pool()
  sweep(tab, "C1")
  measure(tab, "E5")
  for control in ["Both sides", "Equally far"] { tab.click(control) }
  expect has_group_controls(tab)
  for control in each(["Hide rings"], ["Start over"], ["Tide pool 1", "Tide pool 2, not started"]) {
    tab.click(control)
  }

  expect not has_group_controls(tab) and lists(tab).is_empty() and paled(tab) == ""
  measure(tab, "E5")
  expect origins(tab) == "Measuring from the center in E5." and group(tab) == ""
}

test "measuring spreads rings around the coral, which stay while penciling" {
  set_time_limit(120s)
  tab = open_tab("/")
  canvas = canvas_of(tab)
  tab.click("Measure")
  sweep(tab, "C3")
  expect tab.is_disabled("Undo")
  point(tab, "C5")
  expect headline(tab) == "5 steps from the center"
  tab.click("Pencil")
  sweep(tab, "A1")
  wait(2s)

  // The first ring crosses C2 on the side that faces C3.
  expect canvas.color("C2", 18.5, 20.0).a > 50 and canvas.color("C2", -18.5, 20.0).a == 0
  tab.click("Hide rings")
  next_frame()
  expect canvas.color("C2", 18.5, 20.0).a == 0
}
