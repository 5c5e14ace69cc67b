// Red marks while a fish is still hidden. On Coral maze 77, Lemon lives in C5, Sapphire in C9,
// Garibaldi in I11, Humbug in D11 and Talbot in I9.
import json
import test_tabs { css, wait }
import ./canvas { Screen, UnpaintedLettering, broken, kept, next_writing, open_reef }
import ./draw/arrangement { arrange }
import ./draw/layout { Point, center_of }
import ./draw/lettering { Lettering }
import ./draw/print { Print }
import ./logbook { Logbook }
import ./rules/clues { Clue, Patch }
import ./rules/hints { give_hint }
import ./rules/notes { Notes }
import ./rules/sketches { at, names, patch }
import ./support/diver { advice, cards, cross_out, headline, pick, select }

with test_tabs, Lettering = UnpaintedLettering {}

fn place(screen: Screen, fish: Str, name: Str) {
  screen.tab.click("Place")
  select(screen.tab, fish)
  screen.click(at(name))
}

fn point(screen: Screen, name: Str) {
  pixel = screen.camera.to_pixels(center_of(at(name)))
  screen.tab.point_at(css("#reef"), pixel.x, pixel.y)
}

// Where each clue's verdict goes, in the clues' order. That depends on the fish, so `homes` has a
// cell for each in turn, or "-" if it's hidden.
fn verdict_centers(screen: Screen, homes: Str) -> List<(Clue, Point)> {
  var located = List<Patch>()
  for fish, name in homes.words().list() {
    if name != "-" { located.push(Patch { fish, cell: at(name) }) }
  }

  print = Print.at_scale(screen.camera.scale)
  plan = arrange(screen.board.clues, located, [], [], print, has_ticks: true)
  screen.board.clues.map(clue => {
    index = plan.tokens.find_where(it => it.clue == clue) else panic("it's drawn")
    (clue, plan.verdicts[index].spot.center)
  })
}

// The verdicts that are painted.
fn verdicts(screen: Screen, homes: Str) -> List<Text> {
  wait(250ms)
  verdict_centers(screen, homes).filter_map(((clue, center)) => {
    badge = screen.paint_at(center + Point { y: -7.0 })
    if badge == broken { return "red {names(clue.cells())}" }
    if badge == kept { "tick {names(clue.cells())}" } else { none }
  })
}

fn lit(screen: Screen) -> List<Text> { screen.lit_clues().map(clue => names(clue.cells())) }

fn saved(screen: Screen) -> logbook.Entry {
  json.decode<Logbook>(screen.tab.stored(:local, "logbook") else "").entry(screen.dive)
}

test "a border is red once its two fish break it, and keeps up with a drag, Undo and Redo" {
  set_time_limit(120s)
  screen = open_reef("maze-77")
  tab = screen.tab
  place(screen, "Lemon", "A1")
  expect verdicts(screen, "A1") == [] and headline(tab) == "Try a home for Lemon"
  place(screen, "Sapphire", "C9")
  expect verdicts(screen, "A1 C9") == ["red C7 B7"] and lit(screen) == ["C7 B7"]
  expect headline(tab) == "That breaks 1 clue"
  expect advice(tab).starts_with("Look again at the border between Lemon and Sapphire.")
  point(screen, "A1")
  tab.pointer_down()
  point(screen, "C5")
  expect verdicts(screen, "C5 C9") == [] and lit(screen) == []
  tab.pointer_up()
  tab.click("Undo")
  expect verdicts(screen, "A1 C9") == ["red C7 B7"]
  tab.click("Redo")
  expect verdicts(screen, "C5 C9") == []
  tab.click("Undo")
  tab.reload()
  expect verdicts(screen, "A1 C9") == ["red C7 B7"] and headline(tab) == "That breaks 1 clue"
  expect saved(screen).notes == Notes { placed: [patch(0, "A1"), patch(1, "C9")] }
}

test "the advice counts the red marks, and lights the first" {
  set_time_limit(120s)
  screen = open_reef("maze-77")
  for (fish, name) in [("Lemon", "C5"), ("Sapphire", "C9"), ("Humbug", "F10")] {
    place(screen, fish, name)
  }

  expect verdicts(screen, "C5 C9 - F10") == ["red B10", "red E10", "red D9 D10"]
  expect headline(screen.tab) == "That breaks 3 clues" and lit(screen) == ["B10"]
  place(screen, "Humbug", "C11")
  expect verdicts(screen, "C5 C9 - C11") == ["red B10"]
  place(screen, "Humbug", "D11")
  expect verdicts(screen, "C5 C9 - D11") == []
}

test "a fish that a border doesn't name can break it" {
  set_time_limit(120s)
  screen = open_reef("channels-1")
  place(screen, "Lemon", "C7")
  place(screen, "Garibaldi", "G7")
  expect verdicts(screen, "C7 - G7") == []
  place(screen, "Sapphire", "F9")
  expect verdicts(screen, "C7 F9 G7") == ["red E7 F7"]
  screen.click(at("G7"))
  expect verdicts(screen, "C7 F9") == []
}

test "a size is red when another fish takes its cell" {
  set_time_limit(120s)
  screen = open_reef("maze-77")
  for (fish, name) in [("Talbot", "I9"), ("Humbug", "D11"), ("Garibaldi", "I11")] {
    place(screen, fish, name)
  }

  expect verdicts(screen, "- - I11 D11 I9") == []
  place(screen, "Humbug", "F10")
  expect verdicts(screen, "- - I11 F10 I9") == ["red G10"] and lit(screen) == ["G10"]
  expect advice(screen.tab).starts_with("Look again at Garibaldi’s garden of 5.")
}

test "a garden that's too large isn't red while a hidden fish could shrink it" {
  set_time_limit(120s)
  screen = open_reef("maze-77")
  place(screen, "Garibaldi", "I11")
  expect cards(screen.tab)[2] == "garden of 65" and verdicts(screen, "- - I11") == []
  expect headline(screen.tab) == "Try a home for Garibaldi"
}

test "Measure's advice and a homeless fish's come first, and the red mark stays unlit" {
  set_time_limit(120s)
  screen = open_reef("maze-77")
  tab = screen.tab
  place(screen, "Lemon", "C5")
  screen.measure("A7")
  select(tab, "Sapphire")
  pick(tab, "Or more", 1)
  cross_out(tab)
  expect verdicts(screen, "C5 A7") == ["red C7 B7"] and lit(screen) == []
  expect headline(tab) == "How far is it?"
  tab.click("Pencil")
  expect lit(screen) == ["C7 B7"] and headline(tab) == "That breaks 1 clue"

  // With the Pencil in hand, the gardens still wait for the last fish.
  expect cards(tab)[..2] == ["placed", "1 home left"]
  select(tab, "Humbug")
  pick(tab, "Or more", 0)
  cross_out(tab)
  expect headline(tab) == "Humbug has nowhere left to live"
  expect verdicts(screen, "C5 A7") == ["red C7 B7"] and lit(screen) == []
}

test "a hint's advice comes first, and the red mark stays unlit" {
  set_time_limit(120s)
  screen = open_reef("maze-77")
  place(screen, "Lemon", "A1")
  place(screen, "Sapphire", "C9")
  screen.tab.click("Hint")
  var marks = Notes { placed: [patch(0, "A1"), patch(1, "C9")] }
  some(:ruled_out(step, _)) = give_hint(screen.board, edit marks) else panic("no cross is wrong")
  expect headline(screen.tab).contains("ruled out") and names(step.clue.cells()) != "C7 B7"
  expect verdicts(screen, "A1 C9") == ["red C7 B7"] and screen.lit_clues() == [step.clue]
}

test "once every fish is located, a broken clue comes before a homeless fish" {
  set_time_limit(120s)
  screen = open_reef("pool-17")
  screen.measure("E5")
  pick(screen.tab, "Or more", 0)
  cross_out(screen.tab)
  screen.tab.click("Hide rings")
  place(screen, "Lemon", "E5")
  screen.tab.click("Pencil")
  expect headline(screen.tab) == "Lemon has nowhere left to live"
  place(screen, "Sapphire", "F3")
  select(screen.tab, "Lemon")
  screen.tab.click("Pencil")
  expect headline(screen.tab) == "That fits 2 of the 4 clues" and lit(screen) == ["B6 A6"]
}

test "ticks wait for the last fish, and red marks cost no star" {
  set_time_limit(120s)
  screen = open_reef("maze-77")
  for (fish, name) in [("Lemon", "A1"), ("Sapphire", "C9"), ("Humbug", "D11"), ("Talbot", "I9")] {
    place(screen, fish, name)
  }

  expect verdicts(screen, "A1 C9 - D11 I9") == ["red F6 G7", "red E7 F7", "red C7 B7"]
  expect headline(screen.tab) == "That breaks 3 clues" and lit(screen) == ["F6 G7"]
  place(screen, "Garibaldi", "I11")
  expect verdicts(screen, "A1 C9 I11 D11 I9")
    == ["tick B10", "tick G10", "red F6 G7", "red E7 F7", "tick E10", "red C7 B7", "tick D9 D10"]
  expect headline(screen.tab) == "That fits 4 of the 7 clues"
  place(screen, "Lemon", "C5")
  expect headline(screen.tab) == "Every fish is home!" and saved(screen).standing == :unaided
}

test "another tab shows the red mark, on a phone, and its border can still be read" {
  set_time_limit(120s)

  // A test's tabs share one window, so both are this small.
  (first, second) = (open_reef("maze-77", on_phone: true), open_reef("maze-77", on_phone: true))
  place(first, "Lemon", "A1")
  place(first, "Sapphire", "C9")
  expect verdicts(second, "A1 C9") == ["red C7 B7"] and headline(second.tab) == "That breaks 1 clue"
  expect saved(second).hints == 0
  expect ["C7=L", "B7=S"].all(label => second.legible().has(label))
  second.expect_uncovered(next_writing())
}

// Each verdict that's painted has its color on all four sides, and is clear of the others.
fn expect_whole_verdicts(screen: Screen, homes: Str) {
  var painted = List<Point>()
  for (_, center) in verdict_centers(screen, homes) {
    sides = [(0.0, -7.0), (7.0, 0.0), (0.0, 7.5), (-7.5, 0.0)].map(((x, y)) => {
      screen.paint_at(center + Point { x, y })
    })

    if sides[0] != broken and sides[0] != kept { continue }
    expect sides.all(paint => paint == sides[0])
    expect painted.all(other => (other - center).length() >= 23.0)
    painted.push(center)
  }
}

test "a dispute and the border next to it each show a whole red mark" {
  set_time_limit(120s)
  screen = open_reef("lagoon-4", on_phone: each(true, false))
  place(screen, "Lemon", "E4")
  place(screen, "Garibaldi", "F2")
  expect headline(screen.tab) == "That breaks 2 clues"
  expect verdicts(screen, "E4 - F2").sorted() == ["red E4", "red F4 F3"]
  expect_whole_verdicts(screen, "E4 - F2")
}

test "on a phone, a border that fits shows its tick among seven red marks" {
  set_time_limit(120s)
  screen = open_reef("channels-263", on_phone: true)
  for (fish, name) in [("Lemon", "E7"), ("Sapphire", "E6"), ("Garibaldi", "D6"), ("Humbug", "C6")] {
    place(screen, fish, name)
  }

  expect headline(screen.tab) == "That fits 1 of the 8 clues"
  shown = verdicts(screen, "E7 E6 D6 C6")
  expect shown.size == 8 and shown.filter(it => not it.starts_with("red")) == ["tick E7 E6"]
  expect_whole_verdicts(screen, "E7 E6 D6 C6")
}
