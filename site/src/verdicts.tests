// Red marks, ticks, and the clue that's lit. On Coral maze 77, Lemon lives in C5, Sapphire in C9,
// Garibaldi in I11, Humbug in D11 and Talbot in I9.
import test_tabs { TestColor, open_tab, wait }
import ./draw/arrangement { arrange }
import ./draw/layout { Point, center_of }
import ./draw/lettering { Lettering }
import ./draw/print { Print }
import ./draw/verdicts { Verdict }
import ./rules/clues { Patch }
import ./rules/gardens { Fish, claimants }
import ./rules/grid { Cell }
import ./rules/hints { give_hint }
import ./rules/notes { Notes }
import ./rules/sketches { at, cells, names, patch }
import ./support/canvas { Canvas, canvas_of, gardener_of, middle, next_frame }
import ./support/diver {
  advice, cards, cross_out, dive_of, headline, measure, open_reef, pick, place, place_all, point,
  saved_by, select, sweep,
}
import ./support/writing {
  UnpaintedLettering, expect_clues, expect_no_label_hidden, expect_uncovered, legible, next_writing,
}
import ./words { describe }

with test_tabs, Lettering = UnpaintedLettering {}

const kept = TestColor { r: 91, g: 229, b: 143, a: 255 }
const broken = TestColor { r: 255, g: 84, b: 104, a: 255 }

// Where each clue's verdict would go, in the clues' order, so that a test can also see that one
// isn't painted. That depends on the fish, so `homes` has a cell for each in turn, or "-" if it's
// hidden.
fn places_for(canvas: Canvas, homes: Str) -> List<Verdict> {
  var located = List<Patch>()
  for fish, name in homes.words().list() {
    if name != "-" { located.push(Patch { fish, cell: at(name) }) }
  }

  print = Print.at_scale(canvas.camera.scale)
  plan = arrange(canvas.board.clues, located, [], [], print, has_ticks: true)
  canvas.board.clues.map(clue => {
    plan.verdicts.first_where(it => it.clue == clue) else panic("every clue has a verdict")
  })
}

fn color_of(canvas: Canvas, verdict: Verdict) -> TestColor {
  canvas.paint_at(verdict.spot.center + Point { y: -7.0 })
}

// The verdicts that are painted.
fn verdicts(canvas: Canvas, homes: Str) -> List<Text> {
  wait(250ms)
  places_for(canvas, homes).filter_map(verdict => {
    (badge, name) = (color_of(canvas, verdict), names(verdict.clue.cells()))
    if badge == broken { return "red {name}" }
    if badge == kept { "tick {name}" } else { none }
  })
}

fn lit(canvas: Canvas) -> List<Text> { canvas.lit_clues().map(clue => names(clue.cells())) }

test "a border is red once its two fish break it, and keeps up with a drag, Undo and Redo" {
  set_time_limit(120s)
  tab = open_reef("maze-77")
  canvas = canvas_of(tab)
  place(tab, "Lemon", "A1")
  expect verdicts(canvas, "A1") == [] and headline(tab) == "Try a home for Lemon"
  place(tab, "Sapphire", "C9")
  expect verdicts(canvas, "A1 C9") == ["red C7 B7"] and lit(canvas) == ["C7 B7"]
  expect headline(tab) == "That breaks 1 clue"
  expect advice(tab).starts_with("Look again at the border between Lemon and Sapphire.")
  point(tab, "A1")
  tab.pointer_down()
  point(tab, "C5")
  expect verdicts(canvas, "C5 C9") == [] and lit(canvas) == []
  tab.pointer_up()
  tab.click("Undo")
  expect verdicts(canvas, "A1 C9") == ["red C7 B7"]
  tab.click("Redo")
  expect verdicts(canvas, "C5 C9") == []
  tab.click("Undo")
  tab.reload()
  expect verdicts(canvas, "A1 C9") == ["red C7 B7"] and headline(tab) == "That breaks 1 clue"
  expect saved_by(tab).entry(dive_of(tab)).notes
    == Notes { placed: [patch(0, "A1"), patch(1, "C9")] }
}

test "the advice counts the red marks, and lights the first" {
  set_time_limit(120s)
  tab = open_reef("maze-77")
  canvas = canvas_of(tab)
  for (fish, name) in [("Lemon", "C5"), ("Sapphire", "C9"), ("Humbug", "F10")] {
    place(tab, fish, name)
  }

  expect verdicts(canvas, "C5 C9 - F10") == ["red B10", "red E10", "red D9 D10"]
  expect headline(tab) == "That breaks 3 clues" and lit(canvas) == ["B10"]
  place(tab, "Humbug", "C11")
  expect verdicts(canvas, "C5 C9 - C11") == ["red B10"]
  place(tab, "Humbug", "D11")
  expect verdicts(canvas, "C5 C9 - D11") == []
}

test "a fish that a border doesn't name can break it" {
  set_time_limit(120s)
  tab = open_reef("channels-1")
  canvas = canvas_of(tab)
  place(tab, "Lemon", "C7")
  place(tab, "Garibaldi", "G7")
  expect verdicts(canvas, "C7 - G7") == []
  place(tab, "Sapphire", "F9")
  expect verdicts(canvas, "C7 F9 G7") == ["red E7 F7"]
  sweep(tab, "G7")
  expect verdicts(canvas, "C7 F9") == []
}

test "a size is red when another fish takes its cell" {
  set_time_limit(120s)
  tab = open_reef("maze-77")
  canvas = canvas_of(tab)
  for (fish, name) in [("Talbot", "I9"), ("Humbug", "D11"), ("Garibaldi", "I11")] {
    place(tab, fish, name)
  }

  expect verdicts(canvas, "- - I11 D11 I9") == []
  place(tab, "Humbug", "F10")
  expect verdicts(canvas, "- - I11 F10 I9") == ["red G10"] and lit(canvas) == ["G10"]
  expect advice(tab).starts_with("Look again at Garibaldi’s garden of 5.")
}

test "a garden that's too large isn't red while a hidden fish could shrink it" {
  set_time_limit(120s)
  tab = open_reef("maze-77")
  canvas = canvas_of(tab)
  place(tab, "Garibaldi", "I11")
  expect cards(tab)[2] == "garden of 65" and verdicts(canvas, "- - I11") == []
  expect headline(tab) == "Try a home for Garibaldi"
}

test "Measure's advice and a homeless fish's come first, and the red mark stays unlit" {
  set_time_limit(120s)
  tab = open_reef("maze-77")
  canvas = canvas_of(tab)
  place(tab, "Lemon", "C5")
  measure(tab, "A7")
  select(tab, "Sapphire")
  pick(tab, "Or more", 1)
  cross_out(tab)
  expect verdicts(canvas, "C5 A7") == ["red C7 B7"] and lit(canvas) == []
  expect headline(tab) == "How far is it?"
  tab.click("Pencil")
  expect lit(canvas) == ["C7 B7"] and headline(tab) == "That breaks 1 clue"

  // With the Pencil in hand, the gardens still wait for the last fish.
  expect cards(tab)[..2] == ["placed", "1 home left"]
  select(tab, "Humbug")
  pick(tab, "Or more", 0)
  cross_out(tab)
  expect headline(tab) == "Humbug has nowhere left to live"
  expect verdicts(canvas, "C5 A7") == ["red C7 B7"] and lit(canvas) == []
}

test "a hint's advice comes first, and the red mark stays unlit" {
  set_time_limit(120s)
  tab = open_reef("maze-77")
  canvas = canvas_of(tab)
  place(tab, "Lemon", "A1")
  place(tab, "Sapphire", "C9")
  tab.click("Hint")
  var marks = Notes { placed: [patch(0, "A1"), patch(1, "C9")] }
  some(:ruled_out(step, _)) = give_hint(canvas.board, edit marks) else panic("no cross is wrong")
  expect headline(tab).contains("ruled out") and names(step.clue.cells()) != "C7 B7"
  expect verdicts(canvas, "A1 C9") == ["red C7 B7"] and canvas.lit_clues() == [step.clue]
}

test "once every fish is located, a broken clue comes before a homeless fish" {
  set_time_limit(120s)
  tab = open_reef("pool-17")
  canvas = canvas_of(tab)
  measure(tab, "E5")
  pick(tab, "Or more", 0)
  cross_out(tab)
  tab.click("Hide rings")
  place(tab, "Lemon", "E5")
  tab.click("Pencil")
  expect headline(tab) == "Lemon has nowhere left to live"
  place(tab, "Sapphire", "F3")
  select(tab, "Lemon")
  tab.click("Pencil")
  expect headline(tab) == "That fits 2 of the 4 clues" and lit(canvas) == ["B6 A6"]
}

test "ticks wait for the last fish, and red marks cost no star" {
  set_time_limit(120s)
  tab = open_reef("maze-77")
  canvas = canvas_of(tab)
  for (fish, name) in [("Lemon", "A1"), ("Sapphire", "C9"), ("Humbug", "D11"), ("Talbot", "I9")] {
    place(tab, fish, name)
  }

  expect verdicts(canvas, "A1 C9 - D11 I9") == ["red F6 G7", "red E7 F7", "red C7 B7"]
  expect headline(tab) == "That breaks 3 clues" and lit(canvas) == ["F6 G7"]
  place(tab, "Garibaldi", "I11")
  expect verdicts(canvas, "A1 C9 I11 D11 I9")
    == ["tick B10", "tick G10", "red F6 G7", "red E7 F7", "tick E10", "red C7 B7", "tick D9 D10"]
  expect headline(tab) == "That fits 4 of the 7 clues"
  place(tab, "Lemon", "C5")
  expect headline(tab) == "Every fish is home!"
    and saved_by(tab).entry(dive_of(tab)).standing == :unaided
}

test "another tab shows the red mark, on a phone, and its border can still be read" {
  set_time_limit(120s)

  // A test's tabs share one window, so both are this small.
  (first, second) = (open_reef("maze-77", on_phone: true), open_reef("maze-77", on_phone: true))
  canvas = canvas_of(second)
  place(first, "Lemon", "A1")
  place(first, "Sapphire", "C9")
  expect verdicts(canvas, "A1 C9") == ["red C7 B7"] and headline(second) == "That breaks 1 clue"
  expect saved_by(second).entry(dive_of(second)).hints == 0
  expect ["C7=L", "B7=S"].all(label => legible(canvas).has(label))
  expect_uncovered(canvas, next_writing())
}

// Each verdict that's painted has its color on all four sides, and is clear of the others.
fn expect_whole_verdicts(canvas: Canvas, homes: Str) {
  var painted = List<Point>()
  for center in places_for(canvas, homes).map(it => it.spot.center) {
    sides = [(0.0, -7.0), (7.0, 0.0), (0.0, 7.5), (-7.5, 0.0)].map(((x, y)) => {
      canvas.paint_at(center + Point { x, y })
    })

    if sides[0] != broken and sides[0] != kept { continue }
    expect sides.all(paint => paint == sides[0])
    expect painted.all(other => (other - center).length() >= 23.0)
    painted.push(center)
  }
}

test "a dispute and the border next to it each show a whole red mark" {
  set_time_limit(120s)
  tab = open_reef("lagoon-4", on_phone: each(true, false))
  canvas = canvas_of(tab)
  place(tab, "Lemon", "E4")
  place(tab, "Garibaldi", "F2")
  expect headline(tab) == "That breaks 2 clues"
  expect verdicts(canvas, "E4 - F2").sorted() == ["red E4", "red F4 F3"]
  expect_whole_verdicts(canvas, "E4 - F2")
}

test "on a phone, a border that fits shows its tick among seven red marks" {
  set_time_limit(120s)
  tab = open_reef("channels-263", on_phone: true)
  canvas = canvas_of(tab)
  for (fish, name) in [("Lemon", "E7"), ("Sapphire", "E6"), ("Garibaldi", "D6"), ("Humbug", "C6")] {
    place(tab, fish, name)
  }

  expect headline(tab) == "That fits 1 of the 8 clues"
  shown = verdicts(canvas, "E7 E6 D6 C6")
  expect shown.size == 8 and shown.filter(it => not it.starts_with("red")) == ["tick E7 E6"]
  expect_whole_verdicts(canvas, "E7 E6 D6 C6")
}

test "one clue's verdict doesn't hide another clue" {
  tab = open_reef("pool-17")
  canvas = canvas_of(tab)
  place_all(tab, names(canvas.board.answer.reversed()))
  expect_no_label_hidden(canvas)
}

test "of two borders between the same fish, the one to look at again is lit" {
  tab = open_reef("pool-17")
  canvas = canvas_of(tab)
  place_all(tab, "E5 F3")
  expect headline(tab) == "That fits 2 of the 4 clues"
  expect canvas.lit_clues().map(clue => names(clue.cells())) == ["B6 A6"]
}

test "a broken clue is lit just while the advice names it, whichever tool is in hand" {
  set_time_limit(120s)
  tab = open_reef(each("pool-1", "lagoon-9999", "maze-9999"))
  canvas = canvas_of(tab)
  homes = canvas.board.answer.reversed()
  place_all(tab, names(homes))
  tab.click("Measure")
  sweep(tab, names(homes[..1]))
  expect canvas.lit_clues().is_empty() and not advice(tab).starts_with("Look again")
  for tool in ["Pencil", "Place"] {
    tab.click(tool)
    lit = canvas.lit_clues()
    expect lit.size == 1 and not lit[0].holds(canvas.board.reef, homes)
    expect advice(tab).starts_with("Look again at {describe(lit[0])}.")
  }
}

test "a border that's being measured is lit beside the clue that the advice names" {
  set_time_limit(120s)
  tab = open_reef("pool-17")
  canvas = canvas_of(tab)
  place_all(tab, "E5 F3")
  measure(tab, "B5")
  tab.click("Both sides")
  tab.click("Pencil")
  expect canvas.lit_clues().map(clue => names(clue.cells())) == ["B6 A6", "B6 B5"]
}

// The fish whose garden's tint is on this cell. Clues and fish leave at least one of these spots
// bare.
fn tint_on(canvas: Canvas, cell: Cell) -> Fish? {
  for y in [38.0, -38.0] {
    if gardener_of(canvas.paint_at(center_of(cell) + Point { y })) is some(fish) { return fish }
  }

  none
}

test "five misplaced fish each get their garden, and each clue gets its verdict" {
  set_time_limit(120s)
  tab = open_reef("maze-9999")
  canvas = canvas_of(tab)
  (reef, homes) = (canvas.board.reef, cells("F6 G3 A1 B3 I6"))
  place_all(tab, names(homes))
  expect_clues(canvas, next_writing())
  for cell in reef.water {
    expect tint_on(canvas, cell)
      == if claimants(reef, homes, cell) is [owner] { some(owner) } else { none }
  }

  for verdict in places_for(canvas, names(homes)) {
    expect (verdict.spot.center - middle(verdict.clue)).length() < 29.0
    expect color_of(canvas, verdict) == if verdict.clue.holds(reef, homes) { kept } else { broken }
  }

  expect canvas.board.clues.count(clue => clue.holds(reef, homes)) == 4
  expect headline(tab) == "That fits 4 of the 7 clues"
}

test "with every fish placed, each clue is marked as kept or broken" {
  tab = open_tab("/")
  canvas = canvas_of(tab)
  place(tab, "Lemon", "D4")
  place(tab, "Sapphire", "D5")
  expect headline(tab) == "That fits 3 of the 4 clues"

  // E5 touches both fish, so it's disputed where the clue gives it to Lemon.
  expect advice(tab).starts_with("Look again at the border between Lemon and Sapphire.")
  next_frame()
  (right, wrong) = (canvas.color("A3", 20.0, -27.0), canvas.color("E6", -23.3, -27.0))
  expect right.g > right.r and wrong.r > wrong.g
}
