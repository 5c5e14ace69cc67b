// The second half of a double click or tap, when its first half has closed a dialog.
import test_tabs { BrowserTab, css, wait }
import ./draw/layout { Point }
import ./rules/depths { Depth, Dive }
import ./support/diver { cards, measure, open_reef, pixel_of, sweep }

with test_tabs

const lagoon_3 = css("dialog a[href$=lagoon-3]")

test "a double click on a reef opens it as it was, and a later click pencils on it" {
  set_time_limit(120s)
  tab = open_reef("pool-1")
  tab.click("Tide pool 1")
  tab.double_click(lagoon_3)
  expect cards(tab) == List.filled(3, "42 homes left") and tab.is_disabled("Undo")
  expect tab.stored(:local, "logbook") is none

  // The pointer hasn't moved.
  wait(1s)
  tab.pointer_down()
  tab.pointer_up()
  expect tab.texts(css("#cursor")) == ["D6: crossed out for Lemon"]
  expect cards(tab)[0] == "41 homes left"
  tab.click("Lagoon 3")
  tab.click("Tide pool 1, not started")
  wait(1s)
  tab.click("Tide pool 1")
  tab.double_click(lagoon_3)
  expect cards(tab)[0] == "41 homes left"
}

// These two are measured from the top left corner of the window.
fn middle_of(tab: BrowserTab, target: Str) -> (F64, F64) {
  box = tab.bounding_box(target)
  (box.x + box.width / 2.0, box.y + box.height / 2.0)
}

fn middle_of_cell(tab: BrowserTab, name: Str) -> Point {
  box = tab.bounding_box(css("#reef"))
  Point { x: box.x, y: box.y } + pixel_of(tab, name)
}

const on_top = css("dialog, main:not(:has(dialog))")

// Taps whatever is at this point of the window.
fn tap_at(tab: BrowserTab, x: F64, y: F64) {
  box = tab.bounding_box(on_top)
  tab.finger_down(on_top, x - box.x, y - box.y)
  tab.finger_up()
}

test "on a phone, a double tap on any listed reef adds no mark and counts no hint" {
  set_time_limit(120s)
  (tab, depth) = (open_reef("pool-1", on_phone: true), each(Depth.all))
  tab.set_frame_rate(1)
  for number in 1..=7 {
    dive = Dive { depth, number }
    tab.click(css("[data-tip='Choose a reef']"))
    (x, y) = middle_of(tab, css("dialog a[href$={dive.code()}]"))
    tap_at(tab, x, y)
    wait(150ms)
    tap_at(tab, x + 3.0, y - 3.0)
    expect tab.address() == "/?reef={dive.code()}" and tab.stored(:local, "logbook") is none
    wait(600ms)
  }
}

type Hand = mouse | finger

fn press_at(tab: BrowserTab, hand: Hand, x: F64, y: F64) {
  if hand == :finger { return tap_at(tab, x, y) }
  box = tab.bounding_box(on_top)
  tab.point_at(on_top, x - box.x, y - box.y)
  tab.pointer_down()
  tab.pointer_up()
}

// All that a press could change. The reef's cursor only follows the pointer, so it's left out.
fn state_of(tab: BrowserTab) -> List<Text> {
  tab.texts(css("main > header, aside, dialog, #origins, [aria-pressed=true]"))
    + [tab.address(), tab.stored(:local, "logbook") else ""]
}

// Every control can be used here, and the Pencil is in hand.
fn open_busy_reef(on_phone: Bool = false) -> BrowserTab {
  tab = open_reef("pool-1", on_phone: on_phone)
  tab.set_frame_rate(1)
  for name in ["A1", "A2"] { sweep(tab, name) }
  tab.click("Undo")
  measure(tab, "E5")
  for control in ["Both sides", "Or more", "Pencil"] { tab.click(control) }
  tab
}

fn expect_double_press_only_closes(tab: BrowserTab, hand: Hand, x: F64, y: F64, before: [Text]) {
  // Otherwise this could be the second half of an earlier press.
  wait(600ms)
  press_at(tab, hand, x, y)
  expect tab.count(css("dialog")) == 0
  wait(200ms)
  press_at(tab, hand, x + 2.0, y)
  expect state_of(tab) == before
}

test "a double click or tap outside a dialog does nothing to whatever is there" {
  set_time_limit(5m)
  (tab, hand) = (open_busy_reef(), each(Hand.all))
  before = state_of(tab)
  for box in tab.bounding_boxes(css("#reef, button, input")) {
    tab.press_in("Tide pool 1", "enter")

    // The dialog covers the middle of the reef.
    x = box.x + if box.x < 100.0 { 200.0 } else { box.width * 0.7 }
    expect_double_press_only_closes(tab, hand, x, box.y + box.height / 2.0, before)
  }
}

test "a double click or tap on a dialog's own way out does nothing to the page" {
  set_time_limit(5m)
  hand = each(Hand.all)
  tab = open_busy_reef(on_phone: hand == :finger)
  before = state_of(tab)
  for (opener, closer) in [
    ("Tide pool 1", "Close"),
    ("Tide pool 1", "Tide pool 1, in progress"),
    ("How to play", "Close"),
  ] {
    tab.press_in(opener, "enter")
    (x, y) = middle_of(tab, closer)
    expect_double_press_only_closes(tab, hand, x, y, before)
  }

  tab.press_in("Tide pool 1", "enter")
  wait(600ms)
  (x, y) = middle_of(tab, "A random Lagoon")
  for _ in 0..2 { press_at(tab, hand, x, y) }
  expect cards(tab).size == 3 and tab.is_disabled("Undo")
}

test "a press somewhere else counts at once, and so does one after Escape" {
  set_time_limit(120s)
  (tab, hand) = (open_reef("pool-1"), each(Hand.all))
  (c1, c2) = (middle_of_cell(tab, "C1"), middle_of_cell(tab, "C2"))
  tab.click("How to play")
  press_at(tab, hand, c1.x, c1.y)
  press_at(tab, hand, c2.x, c2.y)
  expect cards(tab)[0] == "30 homes left"
  tab.click("How to play")
  tab.press("escape")
  press_at(tab, hand, c1.x, c1.y)
  expect cards(tab)[0] == "29 homes left"

  // Away from a dialog, both halves of a double click count.
  for _ in 0..2 { press_at(tab, hand, c2.x, c2.y) }
  expect cards(tab)[0] == "29 homes left"
}

test "the second half is within half a second, and within 10 pixels or a finger's 32" {
  set_time_limit(120s)
  (hand, pause, pixels, homes) = each(
    (Hand.mouse, 200ms, 8.0, 31),
    (Hand.mouse, 200ms, 14.0, 30),
    (Hand.mouse, 700ms, 0.0, 30),
    (Hand.finger, 200ms, 26.0, 31),
    (Hand.finger, 200ms, 38.0, 30),
  )

  tab = open_reef("pool-1")
  c1 = middle_of_cell(tab, "C1")
  tab.click("How to play")
  wait(1s)
  press_at(tab, hand, c1.x, c1.y)
  expect tab.count(css("dialog")) == 0
  wait(pause)
  press_at(tab, hand, c1.x + pixels, c1.y)
  expect cards(tab)[0] == "{homes} homes left"
}
