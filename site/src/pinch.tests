// A pinch on the reef only zooms.
import test_tabs { BrowserTab, TestColor, css, open_tab, wait }
import ./draw/layout { Point, center_of }
import ./draw/lettering { Lettering }
import ./support/canvas { Canvas, canvas_of }
import ./support/diver {
  advice, cards, group, headline, land, measure, open_reef, origins, pixel_of, place_all,
  press_each, slide, sweep,
}
import ./support/writing { UnpaintedLettering, next_writing }

with test_tabs, Lettering = UnpaintedLettering {}

fn pinch(tab: BrowserTab, name: Str) {
  first = pixel_of(tab, name)
  land(tab, 1, first)
  land(tab, 2, first + Point { x: -30.0, y: 30.0 })
  slide(tab, 2, first + Point { x: -80.0, y: 80.0 })
  slide(tab, 1, first + Point { x: 20.0, y: -20.0 })
  for finger in [1, 2] { tab.finger_up(finger: finger) }
}

// A point of each cell that shows if it's red, pale or crossed out, and whether a ripple is there.
fn tints(canvas: Canvas) -> List<TestColor> {
  canvas.board.reef.water.map(
    cell => canvas.paint_at(center_of(cell) + Point { x: -27.0, y: -16.0 })
  )
}

test "pinching to read a hint keeps it, and counts no second one" {
  set_time_limit(5m)
  tab = open_reef("maze-77", on_phone: true)
  canvas = canvas_of(tab)
  tab.tap("Hint")
  before = (next_writing(), tints(canvas), advice(tab))
  pinch(tab, "C5")
  expect headline(tab) == "60 homes ruled out for Humbug" and cards(tab)[3] == "5 homes left"
  expect (next_writing(), tints(canvas), advice(tab)) == before
  place_all(tab, "C5 C9 I11 D11 I9")
  expect advice(tab).starts_with("You found them with 1 hint.")
}

test "a pinch keeps both sides and the group, and then a tap moves the center" {
  set_time_limit(120s)
  tab = open_reef("maze-77", on_phone: true)
  measure(tab, "C7")
  for control in ["Both sides", "Nearer"] { tab.tap(control) }
  before = next_writing()
  pinch(tab, "C5")
  expect origins(tab) == "Measuring from Lemon’s side in C7 and Sapphire’s side in B7."
  expect group(tab).starts_with("50 homes for Lemon, nearer to Lemon’s side")
  expect next_writing() == before
  land(tab, 1, pixel_of(tab, "C5"))
  tab.finger_up()
  expect origins(tab) == "Measuring from the center in C5." and group(tab) == ""
}

type Grip = spread | after_a_drag | too_small | second_off_the_reef | first_off_the_reef | renewed

// The browser only takes over for some of these, so for the rest the page has to notice.
fn pinch_with(tab: BrowserTab, grip: Grip, name: Str) {
  (first, second) = (pixel_of(tab, name), pixel_of(tab, "B4"))
  if grip == :spread { return pinch(tab, name) }
  if grip == :first_off_the_reef { tab.finger_down(css("h1"), 5.0, 5.0, finger: 2) }
  land(tab, 1, first)
  if grip == :after_a_drag { slide(tab, 1, pixel_of(tab, "E6")) }
  match grip {
    :second_off_the_reef => tab.finger_down(css("aside"), 1.0, 1.0, finger: 2)
    :first_off_the_reef => {}
    else => land(tab, 2, second)
  }

  if grip == :renewed {
    tab.finger_up()
    land(tab, 1, first)
  }

  if grip is :after_a_drag | :renewed { slide(tab, 1, first + Point { x: -60.0 }) }
  for finger in [2, 1] { tab.finger_up(finger: finger) }
}

test "however two fingers come down, with any tool, all is as it was before" {
  set_time_limit(5m)
  (tool, is_hinting) = (each("Pencil", "Place", "Measure"), each(true, false))
  tab = open_reef("pool-1", on_phone: true)
  tab.set_frame_rate(1)
  sweep(tab, "C3")
  press_each(tab, "2 f")
  for name in ["F7", "F6"] { sweep(tab, name) }
  measure(tab, "E5")
  press_each(tab, "ctrl+z 1 b g")
  tab.click(tool)
  if is_hinting { tab.click("Hint") }
  before = (tab.screen(), tab.stored(:local, "logbook"))
  for grip in Grip.all {
    // A finger's steps are slow, so the grips take turns at a fish and at a cross.
    pinch_with(tab, grip, if (Int(grip) % 2 == 0) == is_hinting { "F7" } else { "C3" })
    expect (tab.screen(), tab.stored(:local, "logbook")) == before
  }
}

test "rings that were being read don't spread again after a pinch" {
  set_time_limit(120s)
  tab = open_reef("pool-1", on_phone: true)
  tab.set_reduced_motion(false)
  if each(true, false) { tab.tap("Hint") } else { measure(tab, "E5") }
  wait(3s)
  before = next_writing()
  first = pixel_of(tab, "C3")
  land(tab, 1, first)
  wait(500ms)
  land(tab, 2, first + Point { x: 30.0 })
  slide(tab, 2, first + Point { x: 90.0 })
  for finger in [1, 2] { tab.finger_up(finger: finger) }
  expect next_writing() == before
}

test "a tap puts a hint away for good, and so do another tab's marks during a pinch" {
  set_time_limit(120s)
  tab = open_reef("pool-1", on_phone: true)
  tab.tap("Hint")
  land(tab, 1, pixel_of(tab, "C3"))
  if each(true, false) {
    tab.finger_up()
    pinch(tab, "C3")
  } else {
    tab.store(:local, "logbook", `{}`)
    tab.cancel_touch()
  }

  expect headline(tab) == "Where can’t Lemon live?"
}

test "a second finger adds no cross, and an interrupted touch takes back the first one's" {
  tab = open_tab("/")
  land(tab, 1, pixel_of(tab, "C1"))
  land(tab, 2, pixel_of(tab, "F7"))
  expect cards(tab)[0] == "30 homes left"
  tab.cancel_touch()
  expect cards(tab)[0] == "31 homes left" and tab.is_disabled("Undo")
}
