// The finished reef, with motion and as a still picture.
import json
import test_tabs { TestColor, open_tab, wait }
import ../logbook { Logbook }
import ../rules/clues { Patch }
import ../rules/depths { Depth, Dive, last_number }
import ../rules/gardens { Fish, claimants }
import ../rules/notes { Notes }
import ../rules/sketches { cells, names }
import ../support/canvas { Canvas, canvas_of, lemon, paints }
import ../support/diver { dive_of, headline, open_reef, place_all, solve }

with test_tabs

// Its body, fins and stripes are all grayer than any fish or garden.
fn is_grazer(paint: TestColor) -> Bool {
  paint.a == 255 and 80 < paint.r < 200 and paint.g <= paint.r and (paint.r - paint.b).abs() < 35
}

test "on the finished reef, an owner darts out at a grazer and comes back" {
  tab = open_tab("/")
  canvas = canvas_of(tab)
  tab.set_frame_rate(5)
  solve(tab)
  wait(1s)
  expect canvas.color("E4", 0.0, -4.0) == lemon
  expect canvas.color("D4", 0.0, 0.0).a < 255
  wait(3s)

  // A grazer is feeding in D4, and hides the garden's see-through tint.
  expect canvas.color("D4", 0.0, 0.0).a == 255 and canvas.color("E4", 0.0, -4.0) == lemon
  wait(2s)
  expect canvas.color("E4", 0.0, -4.0) != lemon
  wait(3s)
  expect canvas.color("E4", 0.0, -4.0) == lemon
}

test "the gardens grow anew each time that the reef is finished" {
  set_time_limit(120s)
  tab = open_reef("pool-1")
  canvas = canvas_of(tab)
  tab.set_reduced_motion(false)
  solve(tab)
  for _ in 0..2 {
    wait(250ms)
    expect canvas.color("A1", 0.0, 0.0).a == 0
    wait(2s)
    expect canvas.color("A1", 0.0, 0.0).a > 0
    for control in ["Undo", "Redo"] { tab.click(control) }
  }
}

test "in a minute on the finished reef, no grazer is seen in Lemon's home" {
  set_time_limit(120s)
  tab = open_tab("/")
  canvas = canvas_of(tab)
  tab.set_frame_rate(2)
  solve(tab)
  var sightings_next_door = 0
  for _ in 0..120 {
    wait(500ms)
    expect not is_grazer(canvas.color("E4", 12.0, -21.0))
    if is_grazer(canvas.color("D4", 0.0, 0.0)) { sightings_next_door += 1 }
  }

  expect sightings_next_door > 0
}

// A humbug is striped, so this looks at two places on each fish.
fn is_at_home(canvas: Canvas, fish: Fish) -> Bool {
  [-6.0, 6.0].any(
    x => canvas.paint_at(center_of(canvas.board.answer[fish]) + Point { x, y: -2.0 })
      == paints[fish]
  )
}

test "on a finished maze, each of the five owners leaves home for a chase, and comes back" {
  set_time_limit(5m)
  tab = open_reef("maze-4")
  canvas = canvas_of(tab)
  place_all(tab, names(canvas.board.answer))
  tab.set_reduced_motion(false)
  var seen: List<Text> = List.filled(5, "")
  for _ in 0..32 {
    wait(500ms)
    for fish in 0..5 {
      state = if is_at_home(canvas, fish) { "home " } else { "away " }
      if not seen[fish].ends_with(state) { seen[fish].add(state) }
    }
  }

  for states in seen { expect states.starts_with("home away home") }
}

fn fish_at_home(canvas: Canvas) -> List<Bool> {
  wait(250ms)
  List.filled_by(canvas.board.fish_count(), fish => is_at_home(canvas, fish))
}

test "with reduced motion, a finished reef shows each fish in its home, and stays that way" {
  set_time_limit(5m)
  (code, homes) =
    each(("pool-1", "E4 D6"), ("maze-77", "C5 C9 I11 D11 I9"), ("channels-1", "C7 F9 C1 C4"))
  tab = open_reef(code)
  canvas = canvas_of(tab)
  place_all(tab, homes)
  expect headline(tab) == "Every fish is home!"
  expect fish_at_home(canvas) == List.filled(canvas.board.fish_count(), true)
  reef = canvas.board.reef
  middles = reef.water.map(center_of)
  first = middles.map(point => canvas.paint_at(point))

  // Every garden has grown.
  for at, cell in reef.water {
    expect first[at].a > 0 or claimants(reef, cells(homes), cell).size > 1
  }

  wait(5s)
  expect middles.map(point => canvas.paint_at(point)) == first
  tab.reload()
  wait(250ms)
  expect middles.map(point => canvas.paint_at(point)) == first
}

test "turning on reduced motion in the middle of a chase gives the same still picture" {
  set_time_limit(5m)
  tab = open_reef("maze-77")
  canvas = canvas_of(tab)
  tab.set_reduced_motion(false)
  place_all(tab, "C5 C9 I11 D11 I9")
  wait(11s)
  expect fish_at_home(canvas).has(false)
  tab.set_reduced_motion(true)
  expect fish_at_home(canvas) == List.filled(5, true)
  middles = canvas.board.reef.water.map(center_of)
  stopped = middles.map(point => canvas.paint_at(point))
  tab.click("Start over")
  place_all(tab, "C5 C9 I11 D11 I9")
  wait(250ms)
  expect middles.map(point => canvas.paint_at(point)) == stopped
}

test "in the still picture of any reef, each home has its own fish in it, and no grazer" {
  set_time_limit(5m)
  depth = each(Depth.all)
  var rng = random.new(Int(depth))
  for _ in 0..2 {
    tab = open_reef(Dive { depth, number: 1 + rng.below(last_number) }.code())
    canvas = canvas_of(tab)
    answer = canvas.board.answer
    placed = List.filled_by(answer.size, fish => Patch { fish, cell: answer[fish] })
    var book = Logbook {}
    book.record(dive_of(tab), canvas.board, Notes { placed })
    tab.store(:local, "logbook", json.encode(book))
    expect fish_at_home(canvas) == List.filled(answer.size, true)

    // A grazer's nose or tail would come in across one of the six edges.
    for home in answer {
      rim = List.filled_by(6, edge => center_of(home) + polar(F64(edge) * tau / 6.0, 40.0))
      expect not rim.any(point => is_grazer(canvas.paint_at(point)))
    }

    tab.close()
  }
}
