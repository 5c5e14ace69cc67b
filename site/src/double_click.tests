// The second half of a double click or tap, when its first half has closed a dialog.
import test_tabs { BrowserTab, css, wait }
import ./canvas { open_reef }
import ./diver { cards }
import ./rules/depths { Depth, Dive }

with test_tabs

const lagoon_3 = css("dialog a[href$=lagoon-3]")

test "a double click on a reef opens it as it was, and a later click pencils on it" {
  set_time_limit(120s)
  screen = open_reef("pool-1")
  tab = screen.tab
  tab.click("Tide pool 1")
  tab.double_click(lagoon_3)
  expect cards(tab) == List.filled(3, "42 homes left") and tab.is_disabled("Undo")
  expect tab.stored(:local, "logbook") is none

  // The pointer hasn't moved.
  wait(1s)
  tab.pointer_down()
  tab.pointer_up()
  expect tab.texts(css("#cursor")) == ["D6: crossed out for Lemon"]
  expect cards(tab)[0] == "41 homes left"
  tab.click("Lagoon 3")
  tab.click("Tide pool 1, not started")
  wait(1s)
  tab.click("Tide pool 1")
  tab.double_click(lagoon_3)
  expect cards(tab)[0] == "41 homes left"
}

// It's measured from the top left corner of the window.
fn middle_of(tab: BrowserTab, target: Str) -> (F64, F64) {
  box = tab.bounding_box(target)
  (box.x + box.width / 2.0, box.y + box.height / 2.0)
}

const on_top = css("dialog, main:not(:has(dialog))")

// Taps whatever is at this point of the window.
fn tap_at(tab: BrowserTab, x: F64, y: F64) {
  box = tab.bounding_box(on_top)
  tab.finger_down(on_top, x - box.x, y - box.y)
  tab.finger_up()
}

test "on a phone, a double tap on any listed reef adds no mark and counts no hint" {
  set_time_limit(120s)
  (tab, depth) = (open_reef("pool-1", on_phone: true).tab, each(Depth.all))
  tab.set_frame_rate(1)
  for number in 1..=7 {
    dive = Dive { depth, number }
    tab.click(css("[data-tip='Choose a reef']"))
    (x, y) = middle_of(tab, css("dialog a[href$={dive.code()}]"))
    tap_at(tab, x, y)
    wait(150ms)
    tap_at(tab, x + 3.0, y - 3.0)
    expect tab.address() == "/?reef={dive.code()}" and tab.stored(:local, "logbook") is none
    wait(600ms)
  }
}
