// A pinch only zooms.
import test_tabs { css, wait }
import ./canvas { Screen, UnpaintedLettering, next_writing, open_reef }
import ./draw/layout { Point, center_of }
import ./draw/lettering { Lettering }
import ./rules/sketches { at, cells }
import ./species { name_of }
import ./support/diver { advice, cards, group, headline, select }

with test_tabs, Lettering = UnpaintedLettering {}

const reef = css("#reef")

fn pixel_of(screen: Screen, name: Str) -> Point { screen.camera.to_pixels(center_of(at(name))) }

fn land(screen: Screen, finger: Int, pixel: Point) {
  screen.tab.finger_down(reef, pixel.x, pixel.y, finger: finger)
}

fn slide(screen: Screen, finger: Int, pixel: Point) {
  screen.tab.finger_move(reef, pixel.x, pixel.y, finger: finger)
}

fn pinch(screen: Screen, name: Str) {
  first = pixel_of(screen, name)
  land(screen, 1, first)
  land(screen, 2, first + Point { x: -30.0, y: 30.0 })
  slide(screen, 2, first + Point { x: -80.0, y: 80.0 })
  slide(screen, 1, first + Point { x: 20.0, y: -20.0 })
  for finger in [1, 2] { screen.tab.finger_up(finger: finger) }
}

// A point of each cell that shows if it's red, pale or crossed out, and whether a ripple is there.
fn tints(screen: Screen) -> List<test_tabs.TestColor> {
  screen.board.reef.water.map(
    cell => screen.paint_at(center_of(cell) + Point { x: -27.0, y: -16.0 })
  )
}

test "pinching to read a hint keeps it, and counts no second one" {
  set_time_limit(5m)
  screen = open_reef("maze-77", on_phone: true)
  tab = screen.tab
  tab.tap("Hint")
  before = (next_writing(), tints(screen), advice(tab))
  pinch(screen, "C5")
  expect headline(tab) == "60 homes ruled out for Humbug" and cards(tab)[3] == "5 homes left"
  expect (next_writing(), tints(screen), advice(tab)) == before
  tab.click("Place")
  for fish, home in cells("C5 C9 I11 D11 I9") {
    select(tab, name_of(fish))
    screen.click(home)
  }

  expect advice(tab).starts_with("You found them with 1 hint.")
}

test "a pinch keeps both sides and the group, and then a tap moves the center" {
  set_time_limit(120s)
  screen = open_reef("maze-77", on_phone: true)
  tab = screen.tab
  screen.measure("C7")
  for control in ["Both sides", "Nearer"] { tab.tap(control) }
  before = next_writing()
  pinch(screen, "C5")
  expect tab.texts(css("#origins"))
    == ["Measuring from Lemon’s side in C7 and Sapphire’s side in B7."]
  expect group(tab).starts_with("50 homes for Lemon, nearer to Lemon’s side")
  expect next_writing() == before
  land(screen, 1, pixel_of(screen, "C5"))
  tab.finger_up()
  expect tab.texts(css("#origins")) == ["Measuring from the center in C5."] and group(tab) == ""
}

type Grip = spread | after_a_drag | too_small | second_off_the_reef | first_off_the_reef | renewed

// The browser only takes over for some of these, so for the rest the page has to notice.
fn pinch_with(screen: Screen, grip: Grip, name: Str) {
  (tab, first, second) = (screen.tab, pixel_of(screen, name), pixel_of(screen, "B4"))
  if grip == :spread { return pinch(screen, name) }
  if grip == :first_off_the_reef { tab.finger_down(css("h1"), 5.0, 5.0, finger: 2) }
  land(screen, 1, first)
  if grip == :after_a_drag { slide(screen, 1, pixel_of(screen, "E6")) }
  match grip {
    :second_off_the_reef => tab.finger_down(css("aside"), 1.0, 1.0, finger: 2)
    :first_off_the_reef => {}
    else => land(screen, 2, second)
  }

  if grip == :renewed {
    tab.finger_up()
    land(screen, 1, first)
  }

  if grip is :after_a_drag | :renewed { slide(screen, 1, first + Point { x: -60.0 }) }
  for finger in [2, 1] { tab.finger_up(finger: finger) }
}

test "however two fingers come down, with any tool, all is as it was before" {
  set_time_limit(5m)
  (tool, is_hinting) = (each("Pencil", "Place", "Measure"), each(true, false))
  screen = open_reef("pool-1", on_phone: true)
  tab = screen.tab
  tab.set_frame_rate(1)
  screen.click(at("C3"))
  for key in ["2", "f"] { tab.press(key) }
  for name in ["F7", "F6"] { screen.click(at(name)) }
  screen.measure("E5")
  for key in ["ctrl+z", "1", "b", "g"] { tab.press(key) }
  tab.click(tool)
  if is_hinting { tab.click("Hint") }
  before = (tab.screen(), tab.stored(:local, "logbook"))
  for grip in Grip.all {
    // A finger's steps are slow, so the grips take turns at a fish and at a cross.
    pinch_with(screen, grip, if (Int(grip) % 2 == 0) == is_hinting { "F7" } else { "C3" })
    expect (tab.screen(), tab.stored(:local, "logbook")) == before
  }
}

test "rings that were being read don't spread again after a pinch" {
  set_time_limit(120s)
  screen = open_reef("pool-1", on_phone: true)
  screen.tab.set_reduced_motion(false)
  if each(true, false) { screen.tab.tap("Hint") } else { screen.measure("E5") }
  wait(3s)
  before = next_writing()
  first = pixel_of(screen, "C3")
  land(screen, 1, first)
  wait(500ms)
  land(screen, 2, first + Point { x: 30.0 })
  slide(screen, 2, first + Point { x: 90.0 })
  for finger in [1, 2] { screen.tab.finger_up(finger: finger) }
  expect next_writing() == before
}

test "a tap puts a hint away for good, and so do another tab's marks during a pinch" {
  set_time_limit(120s)
  screen = open_reef("pool-1", on_phone: true)
  tab = screen.tab
  tab.tap("Hint")
  land(screen, 1, pixel_of(screen, "C3"))
  if each(true, false) {
    tab.finger_up()
    pinch(screen, "C3")
  } else {
    tab.store(:local, "logbook", `{}`)
    tab.cancel_touch()
  }

  expect headline(tab) == "Where can’t Lemon live?"
}
